// Small things that the picture and the card's text both need.
import ./layout { Layout, Marble, shooter }
import ./motion { Vector }

// A hundredth of a pixel is finer than anyone can see.
pub fn rounded(pixels: F64) -> F64 { pixels.round_to(2) }

pub fn pair(point: Vector) -> Text { "{rounded(point.x)},{rounded(point.y)}" }

// An estimate, since the viewer chooses the font. Letters past Latin, Greek and Cyrillic are wider.
pub fn text_width(text: Str, font_size: F64) -> F64 {
  var ems = 0.0
  for letter in text.chars {
    ems += if Int(letter) > 0x2000 { 1.0 } else if letter is 'A'..='Z' { 0.72 } else { 0.56 }
  }

  ems * font_size
}

// Returns `font_size`, or a smaller one if the text needs that to fit.
pub fn size_to_fit(text: Str, font_size: F64, width: F64) -> F64 {
  rounded(min(font_size, width / text_width(text, 1.0)))
}

table Glass | color: Str {
  red       | "#f0544a"
  blue      | "#4f9cf5"
  green     | "#52c56f"
  yellow    | "#f5d442"
  violet    | "#b083f0"
  orange    | "#f79a3e"
  teal      | "#3cc9c0"
  pink      | "#f58fc2"
  lime      | "#b5dd4c"
  brown     | "#b98558"
  purple    | "#a25fd6"
  gray      | "#a3a9b0"
  black     | "#15171a"
  white     | "#f4f1e8"
  gold      | "#d4a017"
  silver    | "#c9d2dc"
}

// The first of the colors above are the ones that are bright enough to hand out.
const bright_colors = 10

// For when a marble's color is taken. No name asks for this one.
const sand = "#cbb88a"

// A marble that's named for a color has it, and no other marble is handed that color. The shooter
// is white if it can be.
pub fn color_of(layout: Layout, marble: Size) -> Str {
  if named_glass(layout.marbles[marble]) is some(glass) { return glass.color }

  named = layout.marbles.filter_map(each => named_glass(each))
  if marble == shooter {
    return if named.has(:white) { sand } else { Glass.white.color }
  }

  spare = Glass.all[..bright_colors].filter(glass => not named.has(glass))
  if spare.is_empty() { sand } else { spare[(marble - 1) % spare.size].color }
}

fn named_glass(marble: Marble) -> Glass? {
  name = marble.name.lower_ascii()
  if name == "grey" { :gray } else { Glass.from_name(name) }
}
