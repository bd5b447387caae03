import ./shared_layouts { ring_with }
import ./shot { Shot }

fn drawn(lines: Str) -> Text {
  attempt = Attempt(ring_with(lines), Shot { aim: 0, speed: 1500 }, :fine)
  Scene(attempt).draw().xml()
}

test "each marble is drawn and named, and each knock is numbered" {
  picture = drawn("marble red 0 0\nmarble blue 0 60\nmarble spare 90 0\nout blue")
  expect picture.count("href=\"#glass\"") == 4
  for label in ["taw", "red", "blue", "spare", "1", "2"] {
    expect picture.count(">{label}</text>") == 1
  }
}

test "a name can't add markup" {
  picture = drawn("marble <b>& 0 0\nout <b>&")
  expect picture.contains(">&lt;b&gt;&amp;</text>") and not picture.contains("<b>")
}

test "only the marbles that move are animated, and each knock flashes" {
  picture = drawn("marble red 0 0\nmarble blue 0 60\nmarble spare 90 0\nout blue")
  expect picture.count("<animateTransform") == 3 and picture.count("#spark") == 2
}
