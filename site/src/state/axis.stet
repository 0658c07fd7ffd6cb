// The time axis, which all of the timeline's tracks share.
import ./bench

var held_span: Int? = none

// It's whole minutes, with some room after the last drop.
pub live span = @held_span else max((bench.longest + bench.longest / 12).ceil_div(60), 4) * 60
pub live ticks = ticks_within(@span)

// A drag changes how long the roasts are, and the axis mustn't slide under the pointer meanwhile.
pub fn hold() { @held_span = @span }

pub fn release() { @held_span = none }

// How far along the axis a second is, as a percentage.
pub fn across(second: Int) -> F64 { (100.0 * F64(second) / F64(@span)).round_to(3) }

// The seconds that some pixels cover, in a track that's `width` pixels wide.
pub fn seconds_in(pixels: F64, width: F64) -> Int {
  (pixels / max(width, 1.0) * F64(@span)).round().to_int_clamped(-@span, @span)
}

fn ticks_within(seconds: Int) -> List<Int> {
  gap = if seconds > 10 * 60 { 120 } else { 60 }
  List.filled_by(seconds.ceil_div(gap), i => i * gap)
}
