// How a setting's number is written in its field, and read back from what someone types.
import ./wording

// Moisture is kept in tenths of a percent.
pub table Unit | symbol: Str {
  percent      | "%"
  degrees      | "°C"
  grams        | "g"
  moisture     | "%"
  time         | "min"
  drum_trim    | "°C"
  heat_trim    | "pts"
}

pub fn Unit.write(self, amount: Int) -> Text {
  match self {
    :time => wording.clock(amount)
    :moisture => wording.tenths(amount)
    :drum_trim | :heat_trim => wording.signed(amount)
    else => "{amount}"
  }
}

pub fn Unit.read(self, typed: Str) -> Int? {
  text = (typed.trim().strip_suffix(@symbol) else typed).trim()
  match self {
    :time => read_time(text)
    :moisture => read_decimal(text, 10)
    else => read_decimal(text, 1)
  }
}

// A time is minutes and seconds, or else just minutes, as in 5:30 or 5.5.
fn read_time(text: Str) -> Int? {
  (minutes, some(seconds)) = text.cut(':') else return read_decimal(text, 60)
  extra = try seconds.parse_digits(10)
  if seconds.size != 2 or extra >= 60 { return none }
  whole = if minutes.is_empty() { 0 } else { try minutes.parse_digits(10) }
  (try whole.checked_mul(60)).checked_add(extra)
}

// Takes a point or a comma, and either minus sign. It rounds to the nearest of the `parts` that
// make one.
fn read_decimal(text: Str, parts: Int) -> Int? {
  number = try text.replace(",", ".").replace("−", "-").to_float()
  (number * F64(parts)).round().to_int()
}

test "what's written reads back" (unit: Unit, amount: u16) {
  expect unit.read(unit.write(amount)) == Int(amount)
}

test "amounts are read as people type them" {
  expect ["5:30", " 5.5 min", ":45"].map(text => Unit.time.read(text))
    == [some(330), some(330), some(45)]
  expect Unit.moisture.read("10,5 %") == 105 and Unit.degrees.read("180°C") == 180
  expect ["−20", "-20 °C", "+20", "20"].map(text => Unit.drum_trim.read(text))
    == [some(-20), some(-20), some(20), some(20)]
}

test "nonsense isn't read" {
  for text in ["", "soon", "5:3", "5:75", "-1:00", "1:00:00", "1e99", "NaN"] {
    expect Unit.time.read(text) is none
  }
}
