import random
import ./samples { longest_rattle, squeeze, tight_huddle }

test "no two marbles knock more than 100 times in a shot that's fit for a card" (seed: u32) {
  var rng = random.new(seed)
  layout = if rng.chance(0.8) { squeeze(edit rng) } else { tight_huddle(edit rng) }
  attempt = Attempt(layout, Shot { aim: rng.below(3) * 50, speed: 10 + rng.below(2000) })
  expect longest_rattle(attempt.run.knocks) <= 100
}
