// Parts that the timeline's tracks share. A track is an <svg> whose x is in seconds, stretched to
// fill its box. Labels and marks are HTML on top of it, so that they keep their shape at any width.
import ../state/axis

// Returns the points of a line that has a value for each second. A long one skips some seconds.
pub fn points(first: Int, last: Int, every_nth: Int, value_at: fn(Int) -> F64) -> Text {
  var text = ""
  for second in first..last by every_nth { text.add("{second},{value_at(second)} ") }

  text + "{last},{value_at(last)}"
}

// A plot's y runs upward, from 0 to `top`.
pub view Plot(top: Int, children: view(), ...svg) {
  <svg
    class="plot"
    viewBox="0 0 {axis.span} {top}"
    preserveAspectRatio="none"
    aria-hidden="true"
    ...
  >
    <g transform="translate(0 {top}) scale(1 -1)">children()</g>
  </svg>
}

pub view MinuteLines(top: Int) {
  for second in axis.ticks {
    <line class="rule" x1={second} x2={second} y1="0" y2={top}/>
  }
}
