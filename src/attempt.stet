// The one shot that a card is about. All that the card says comes from here.
import ./audit { is_sound }
import ./edge { set_down }
import ./judge { all_goals_met }
import ./layout { Layout }
import ./physics { play }
import ./run { Run, has_jam }
import ./shot { Precision, Shot }
import ./steadiness { misjudged_outcomes }

// The layout has its shooter on the shot's spot.
pub type Attempt {
  pub readonly layout: Layout,
  pub readonly shot: Shot,
  pub readonly precision: Precision,
  pub readonly run: Run,
  pub readonly is_success: Bool,
  pub readonly misjudged: List<Bool>,
}
  claim @run.last_rolls.size == @layout.marbles.size
  claim @is_success == all_goals_met(@layout, @run)

  // The figures that are printed are the whole shot, and not a rounding of it.
  claim @shot.fits(@precision)

  // No card shows a shot that was cut short, or two marbles that knock more than 100 times.
  claim not @run.is_jammed
  claim every a: Size, b: Size {
    a == b or @run.knocks.count(knock => knock.involves(a) and knock.involves(b)) <= 100
  }

// The names of the two marbles that knocked too often.
pub data Jam { striker: Text, struck: Text }

pub fn Attempt.new(given: Layout, shot: Shot, precision: Precision) -> Attempt {
  proved require shot.fits(precision)

  claim fails == has_jam(play(set_down(given, shot.spot), shot.velocity()).knocks)
  claim if succeeds {
    identical(result.layout, set_down(given, shot.spot))
      and result.shot == shot
      and result.precision == precision
  }

  claim if succeeds { identical(result.run, play(result.layout, shot.velocity())) }
  claim if succeeds { is_sound(result.layout, result.run) }
  claim if succeeds { result.misjudged == misjudged_outcomes(given, shot) }

  layout = set_down(given, shot.spot)
  run = play(layout, shot.velocity())
  if run.is_jammed {
    last = run.knocks.last() else panic("a jam takes knocks")
    fail Jam {
      striker: layout.marbles[last.striker].name,
      struck: layout.marbles[last.struck].name,
    }
  }

  if not is_sound(layout, run) {
    panic("the simulation overlapped marbles or misplaced a knock")
  }

  is_success = judge.is_success(layout, run)
  Attempt { layout, shot, precision, run, is_success, misjudged: misjudged_outcomes(given, shot) }
}
