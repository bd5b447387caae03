import ./shared_layouts { edge_ring_with, ring_with }
import ./shot { Shot }

fn row_of_three(speed: Int) -> Text {
  layout = ring_with("title Salt & pepper\nmarble a 0 0\nmarble b 0 50\nmarble c 3 100\nout c")
  draw(Attempt(layout, Shot { aim: 0, speed }, :fine), ["Given."])
}

test "a card has the title, the shot, and each knock once and in order" {
  card = row_of_three(1200)
  for text in ["Salt &amp; pepper", "Successful shot", "0.00°", "1.200 m/s"] {
    expect card.contains(">{text}</text>")
  }

  places = ["taw hits a", "a hits b", "b hits c"].filter_map(event => card.find_bytes(event))
  expect places.size == 3 and places.is_sorted() and card.count(" hits ") == 3
}

test "a card for a miss doesn't call it successful" {
  card = row_of_three(200)
  expect card.contains("This shot fails") and card.contains("Nothing is hit.")
  expect not card.lower_ascii().contains("success")
}

test "a card has a green dot for each misjudged try that works" {
  layout = ring_with("marble red 0 0\nout red\nwobble 0 9")
  card = draw(Attempt(layout, Shot { aim: 0, speed: 720 }, :fine), ["Given."])
  expect card.contains(">Works in 36 of 63 tries<")
  expect card.count("r='4.2' fill='{good}'") == 36
}

test "a card ticks the marbles that end as asked, and crosses the others" {
  layout = ring_with("marble red 0 0\nmarble blue 90 0\nout red\nstay blue")
  lines = draw(Attempt(layout, Shot { aim: 0, speed: 600 }, :fine), ["Given."])
    .lines()
    .map(line => "{line}")
  expect lines.any(line => line.contains("stroke='{good}'") and line.contains(">blue stays inside"))
  expect lines.any(line => line.contains("stroke='{bad}'") and line.contains(">red ends"))
}

test "a card gives the spot as large as the aim, and explains the edge's mark" {
  layout = edge_ring_with("marble red 0 0\nout red")
  card =
    draw(Attempt(layout, Shot { spot: 291, aim: 11100, speed: each(200, 900) }, :fine), ["Given."])
  for figure in ["291°", "x -195.1, y 74.9", "111.00°"] {
    expect card.contains("font-size='25' font-weight='bold'>{figure}</text>")
  }

  expect card.contains(">may shoot from<")
}

test "a fixed shooter's card has nothing about spots" {
  card = row_of_three(1200)
  expect not card.contains("SPOT") and not card.contains("may shoot from")
}

test "a card in tenths has one decimal in its two large figures" {
  layout = ring_with("marble red 0 0\nout red")
  card = draw(Attempt(layout, Shot { aim: 130, speed: 2000 }, :tenths), ["Given."])
  for figure in ["1.3°", "2.0 m/s"] {
    expect card.contains("font-size='25' font-weight='bold'>{figure}</text>")
  }
}
