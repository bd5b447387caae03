import ./samples { ring_with }
import ./shot { Shot }

fn row_of_three(speed: Int) -> Text {
  layout = ring_with("title Salt & pepper\nmarble a 0 0\nmarble b 0 50\nmarble c 3 100\nout c")
  draw(Attempt(layout, Shot { aim: 0, speed }), "Given.")
}

test "a card has the title, the shot, and each knock once and in order" {
  card = row_of_three(1200)
  for text in ["Salt &amp; pepper", "Successful shot", "0.00°", "1.200 m/s"] {
    expect card.contains(">{text}</text>")
  }

  places = ["taw hits a", "a hits b", "b hits c"].filter_map(event => card.find_bytes(event))
  expect places.size == 3 and places.is_sorted() and card.count(" hits ") == 3
}

test "a card for a miss doesn't call it successful" {
  card = row_of_three(200)
  expect card.contains("This shot fails") and card.contains("Nothing is hit.")
  expect not card.lower_ascii().contains("success")
}
