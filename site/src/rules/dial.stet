import ./cue { Second }
import ./recipe { Percent }

// A control that's gliding from one level to another, or has finished doing so.
pub type Dial {
  pub readonly from: Percent,
  pub readonly to: Percent,
  pub readonly since: Second,
  pub readonly glide: Second,
}

pub fn Dial.new(level: Percent) -> Dial { Dial { from: level, to: level, since: 0, glide: 0 } }

pub fn Dial.level(self, now: Second) -> Percent {
  claim min(@from, @to) <= result <= max(@from, @to)
  claim if now >= @since + @glide { result == @to }

  elapsed = max(now - @since, 0)
  if elapsed >= @glide { return @to }
  @from + (@to - @from) * elapsed / @glide
}

// A glide that's interrupted goes on from wherever it had got to.
pub fn Dial.turn(edit self, level: Percent, glide: Second, now: Second) {
  claim if glide > 0 { @level(now) == (old self).level(now) }
  claim every later: Second {
    if later >= now + glide { @level(later) == level }
  }

  self = Dial { from: @level(now), to: level, since: now, glide }
}

test "a glide is a straight line, and a second one takes over partway" {
  var dial = Dial(80)
  dial.turn(40, 20, 100)
  expect [100, 105, 110, 120, 500].map(now => dial.level(now)) == [80, 70, 60, 40, 40]
  dial.turn(100, 4, 110)
  expect [110, 111, 114].map(now => dial.level(now)) == [60, 70, 100]
}
