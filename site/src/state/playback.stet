// The playhead, and the clock that moves it.
import ../rules/cue { Second, time_limit }
import ./bench

pub const speeds = [1, 10, 30, 60]

// The page opens as the first batch cracks, when the batches look least alike.
var position = 385.0
pub var is_playing = false
pub var speed = 30

pub live now: Second = @position.floor().to_int_clamped(0, bench.longest)

task play {
  run while @is_playing

  var last_frame = await Window.next_frame()
  while @now < bench.longest {
    frame = await Window.next_frame()

    // A hidden tab gets no frames, and shouldn't leap ahead when it's shown again.
    @position += min(frame - last_frame, 250.0) / 1000.0 * F64(@speed)
    last_frame = frame
  }

  @is_playing = false
}

pub fn seek(second: Int) { @position = F64(second.clamp(0, bench.longest)) }

pub fn toggle() {
  if not @is_playing and @now == bench.longest { seek(0) }
  @is_playing = not @is_playing
}

pub fn set_speed(chosen: Int) { @speed = chosen }
