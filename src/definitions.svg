<defs>
<radialGradient id="pavement" r="0.75">
<stop offset="0" stop-color="#3d454c"/><stop offset="1" stop-color="#262b31"/>
</radialGradient>
<!-- The noise is in small tiles, so that a viewer needn't work it out again for every frame. -->
<filter id="grit-noise" x="0" y="0" width="1" height="1">
<feTurbulence type="fractalNoise" baseFrequency="0.7" numOctaves="2" seed="3" stitchTiles="stitch"/>
<feColorMatrix values="0 0 0 0 1  0 0 0 0 1  0 0 0 0 1  0.3 0 0 0 -0.13"/>
</filter>
<pattern id="grit" width="140" height="140" patternUnits="userSpaceOnUse">
<rect width="140" height="140" filter="url(#grit-noise)"/>
</pattern>
<filter id="chalk-noise" x="0" y="0" width="1" height="1">
<feTurbulence type="fractalNoise" baseFrequency="0.5" numOctaves="2" seed="8" stitchTiles="stitch"/>
<feColorMatrix values="0 0 0 0 0.9  0 0 0 0 0.87  0 0 0 0 0.8  2.8 0 0 0 -0.75"/>
</filter>
<pattern id="chalk" width="90" height="90" patternUnits="userSpaceOnUse">
<rect width="90" height="90" fill="#f2efe6" opacity="0.2"/>
<rect width="90" height="90" filter="url(#chalk-noise)"/>
</pattern>
<g id="spark" fill="none" stroke="#fff3c4" stroke-width="2" stroke-linecap="round">
<circle r="3" fill="#fff" stroke="none"/>
<path d="M0,-27v-7 M0,27v7 M27,0h7 M-27,0h-7 M19,19l5,5 M-19,19l-5,5 M19,-19l5,-5 M-19,-19l-5,-5"/>
</g>
<radialGradient id="shine" fx="0.33" fy="0.28">
<stop offset="0" stop-color="#fff" stop-opacity="0.55"/>
<stop offset="0.5" stop-color="#fff" stop-opacity="0"/>
<stop offset="0.55" stop-opacity="0"/>
<stop offset="1" stop-opacity="0.42"/>
</radialGradient>
<g id="glass">
<path d="M-0.7,0.5 C-0.4,-0.4 0.3,0.1 0.7,-0.5 C0.5,0.5 -0.3,0.1 -0.7,0.5" fill="#fff" opacity="0.4"/>
<circle r="1" fill="url(#shine)"/>
<circle r="0.17" cx="-0.36" cy="-0.44" fill="#fff" opacity="0.9"/>
</g>
</defs>
