// The temperature of each batch, with the drum and the rate of rise of the one that's followed.
import ../rules/color { color_of }
import ../rules/cue { Hundredths, yellowing }
import ../rules/roast { Roast }
import ../rules/stalls { find_stalls }
import ../state/axis
import ../state/bench
import ../state/dragging
import ../state/playback
import ../state/steps
import ./drawing { MinuteLines, Plot, points }

const degrees_per_line = 50

// The rate of rise has its own axis, on the right, where each line is 10 °C a minute.
const rise_scale = 5

live hottest =
  bench.roasts.flat_map(roast => roast.readings.map(it => max(it.beans, it.drum))).max()

live top = max((@hottest else 0).ceil_div(10_00) * 10 + 10, 260)
live lines = List.filled_by(@top.ceil_div(degrees_per_line), i => i * degrees_per_line)

fn height_of(temperature: Hundredths) -> F64 { (F64(temperature) / F64(@top)).round_to(3) }

fn bean_line(roast: Roast, first: Int, last: Int) -> Text {
  points(first, last, 3, second => F64(roast.at(second).beans) / 100.0)
}

pub view Chart() {
  var is_scrubbing = false

  fn scrub(event: PointerEvent) { playback.seek(axis.seconds_in(event.x, event.width)) }

  task end_abandoned_scrub {
    run while @is_scrubbing

    await dragging.wait_for_leaving()
    @is_scrubbing = false
  }

  <div
    class="track chart"
    role="img"
    aria-label="The temperature of each batch over time"
    on.pointerdown={
      @is_scrubbing = event.button == 0
      if @is_scrubbing { scrub(event) }
    }
    on.pointermove={if @is_scrubbing { scrub(event) }}
    on.pointerup={@is_scrubbing = false}
    on.pointercancel={@is_scrubbing = false}
  >
    <Plot top={@top}>
      <BeanColors roast={bench.followed}/>
      <MinuteLines top={@top}/>
      for level in @lines {
        <line class="rule" x1="0" x2={axis.span} y1={level} y2={level}/>
      }
      <DrumAndRise roast={bench.followed}/>
      for roast in bench.roasts key roast.batch.id { <Stalls roast={roast}/> }
      <Curves/>
    </Plot>
    <div class="future" style.left="{axis.across(playback.now)}%"></div>
    <Scales/>
    <Guide label="Yellow" temperature={yellowing * 100}/>
    <Guide label="First crack" temperature={bench.followed.log.crack_point}/>
    for roast in bench.roasts key roast.batch.id {
      if roast.log.first_crack is some(second) {
        <Mark class="crack" roast={roast} second={second}/>
      }
      <BeanMark roast={roast}/>
      if steps.chosen_step is some(step) and roast.fired_at(step) is some(second) {
        <Mark class="firing" roast={roast} second={second} data-step={step + 1}/>
      }
    }
  </div>
}

view Curves() {
  for roast in bench.roasts key roast.batch.id {
    <polyline
      class="curve batch-{roast.batch.id}"
      class.followed={bench.is_followed(roast.batch.id)}
      points={bean_line(roast, 0, roast.duration())}
    />
  }
}

// Fills the area under a curve with the color that the beans have at each moment.
view BeanColors(roast: Roast) {
  <linearGradient id="bean-colors">
    for percent in 0..=100 by 5 {
      color = color_of(roast.at(roast.duration() * percent / 100).darkness)
      <stop offset="{percent}%" stop-color="{color}"/>
    }
  </linearGradient>
  <polygon
    class="bean-colors"
    fill="url(#bean-colors)"
    points="0,0 {bean_line(roast, 0, roast.duration())} {roast.duration()},0"
  />
}

view DrumAndRise(roast: Roast) {
  end = roast.duration()

  <polyline class="drum" points={points(0, end, 5, second => F64(roast.at(second).drum) / 100.0)}/>
  <polyline
    class="rise"
    points={points(min(5, end), end, 5, second => F64(roast.rise(second) * rise_scale) / 100.0)}
  />
}

view Stalls(roast: Roast) {
  for stall in find_stalls(roast.log.temperatures) key stall.start {
    <polyline class="stall" points={bean_line(roast, stall.start, stall.end)}/>
  }
}

view Scales() {
  for level in @lines {
    <span class="scale" style.bottom="{height_of(level * 100)}%">"{level} °C"</span>
    if level > 0 {
      <span class="scale right" style.bottom="{height_of(level * 100)}%">
        "{level / rise_scale} °C/min"
      </span>
    }
  }
}

view Guide(label: Str, temperature: Hundredths) {
  <div class="guide" style.bottom="{height_of(temperature)}%"><span>{label}</span></div>
}

// Rides the curve under the playhead, in the beans' color.
view BeanMark(roast: Roast) {
  live second = min(playback.now, roast.duration())
  live color = color_of(roast.at(@second).darkness)

  <Mark class="rider" roast={roast} second={@second} style.background-color="{@color}"/>
}

// A mark on a batch's curve.
view Mark(roast: Roast, second: Int, ...span) {
  <span
    class="mark batch-{roast.batch.id}"
    style.left="{axis.across(second)}%"
    style.bottom="{height_of(roast.at(second).beans)}%"
    ...
  ></span>
}
