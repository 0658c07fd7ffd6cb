// A roast has three phases. Drying lasts until the beans turn yellow, browning until first crack,
// and development until the drop.
import ./cue { Second, first_at, yellowing }
import ./roast { Roast }

pub table Phase | label: Str {
  drying        | "Drying"
  browning      | "Browning"
  development   | "Development"
}

// The lengths are in seconds. A phase that the roast never got to has a length of 0.
pub type Phases {
  pub readonly drying: Second,
  pub readonly browning: Second,
  pub readonly development: Second,
  pub readonly total: Second,
}
  claim @drying + @browning + @development == @total

pub fn Phases.new(roast: Roast) -> Phases {
  claim result.total == roast.readings.size - 1
  claim result.drying == (first_at(roast.log.temperatures, 150_00) else result.total)
  claim result.drying + result.browning == (roast.log.first_crack else result.total)

  total = roast.duration()
  yellow = roast.log.reached_at(yellowing) else total
  crack = roast.log.first_crack else total
  Phases { drying: yellow, browning: crack - yellow, development: total - crack, total }
}

pub fn Phases.length(self, phase: Phase) -> Second {
  match phase {
    :drying => @drying
    :browning => @browning
    :development => @development
  }
}

pub fn Phases.start(self, phase: Phase) -> Second {
  match phase {
    :drying => 0
    :browning => @drying
    :development => @drying + @browning
  }
}

// Returns the phase that's under way, or none from the drop on.
pub fn Phases.at(self, second: Second) -> Phase? {
  claim (result is none) == (second >= @total)
  claim if result is some(phase) { @start(phase) <= second < @start(phase) + @length(phase) }

  Phase.all.first_where(phase => second < @start(phase) + @length(phase))
}

// A phase's share of the roast, as a whole percentage. It's the boundaries that are rounded, since
// shares that were each rounded alone could add up to 99 or 101.
pub fn Phases.percent(self, phase: Phase) -> Int {
  claim (result * @total - 100 * @length(phase)).abs() <= @total

  @percent_at(@start(phase) + @length(phase)) - @percent_at(@start(phase))
}

fn Phases.percent_at(self, second: Int) -> Int {
  if @total == 0 { 0 } else { (200 * second + @total) / (2 * @total) }
}

// The bars on the timeline run from the charge to the drop, with no gap and no overlap.
pub proof fn lie_end_to_end(phases: Phases) {
  claim phases.start(:drying) == 0 and phases.length(:drying) == phases.drying
  claim phases.start(:browning) == phases.drying and phases.length(:browning) == phases.browning
  claim phases.start(:development) == phases.start(:browning) + phases.length(:browning)
  claim phases.start(:development) + phases.length(:development) == phases.total
}
