import vectors { vec2 }

test "each two marbles may knock 100 times, whichever hits the other and whatever comes between" {
  still = Roll(0.0, vec2(0.0, 0.0), vec2(0.0, 0.0), 500.0)
  var turns = List<(Size, Size)>()
  for _ in 0..50 {
    turns.extend([(0, 1), (1, 2), (2, 0), (1, 0), (2, 1), (0, 2)])
  }

  turns.push(each((0, 1), (2, 1)))

  var run = Run([still, still, still])
  for (striker, struck) in turns {
    if run.is_jammed { panic("it jammed after only {run.knocks.size} knocks") }
    if striker == struck or run.now() != 0.0 { panic("the knock can be recorded") }
    run.record(Knock {
      time: 0.0,
      striker,
      struck,
      closing_speed: 0.0,
      striker_roll: still,
      struck_roll: still,
    })
  }

  expect run.is_jammed
}
