import random
import ./shared_layouts { longest_rattle, squeeze, tight_huddle }

test "no two marbles knock more than 100 times in a shot that's fit for a card" (seed: u32) {
  var rng = random.new(seed)
  layout = if rng.chance(0.8) { squeeze(edit rng) } else { tight_huddle(edit rng) }
  shot = Shot { aim: i32(rng.below(3) * 50), speed: 10 + rng.below(2000) }
  attempt = Attempt(layout, shot, :fine) catch jam {
    // It's refused only for two marbles that did knock 101 times, and was played no further.
    knocks = play(layout, shot.velocity()).knocks
    named = [jam.striker, jam.struck].filter_map(
      name => layout.marbles.find_where(marble => marble.name == name)
    )
    expect knocks.count(knock => knock.involves(named[0]) and knock.involves(named[1])) == 101
    expect longest_rattle(knocks[..knocks.size - 1]) == 100
    return
  }

  expect longest_rattle(attempt.run.knocks) <= 100
}
