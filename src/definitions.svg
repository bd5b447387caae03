<defs>
<radialGradient id="pavement" r="0.75">
<stop offset="0" stop-color="#3d454c"/><stop offset="1" stop-color="#262b31"/>
</radialGradient>
<filter id="grit" x="0" y="0" width="1" height="1">
<feTurbulence type="fractalNoise" baseFrequency="0.7" numOctaves="2" seed="3"/>
<feColorMatrix values="0 0 0 0 1  0 0 0 0 1  0 0 0 0 1  0.3 0 0 0 -0.13"/>
</filter>
<filter id="chalk">
<feTurbulence type="fractalNoise" baseFrequency="0.55" numOctaves="2" seed="8" result="noise"/>
<feDisplacementMap in="SourceGraphic" in2="noise" scale="3" xChannelSelector="G" yChannelSelector="B" result="line"/>
<feColorMatrix in="noise" values="0 0 0 0 0  0 0 0 0 0  0 0 0 0 0  2.6 0 0 0 -0.55"/>
<feComposite in="line" operator="in"/>
</filter>
<radialGradient id="shine" fx="0.33" fy="0.28">
<stop offset="0" stop-color="#fff" stop-opacity="0.55"/>
<stop offset="0.5" stop-color="#fff" stop-opacity="0"/>
<stop offset="0.55" stop-opacity="0"/>
<stop offset="1" stop-opacity="0.42"/>
</radialGradient>
<g id="glass">
<path d="M-0.7,0.5 C-0.4,-0.4 0.3,0.1 0.7,-0.5 C0.5,0.5 -0.3,0.1 -0.7,0.5" fill="#fff" opacity="0.4"/>
<circle r="1" fill="url(#shine)"/>
<circle r="0.17" cx="-0.36" cy="-0.44" fill="#fff" opacity="0.9"/>
</g>
</defs>
