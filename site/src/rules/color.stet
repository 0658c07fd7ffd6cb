// What beans of each darkness look like, and what a roaster would call them.
import colors { Color, rgb }
import ./drum { Darkness }

// Each has a darkness, and the color there. Those between two stops are blended.
const stops: List<(Int, Color)> = [
  (0, rgb(150, 166, 118)),
  (12, rgb(190, 190, 128)),
  (24, rgb(222, 190, 104)),
  (42, rgb(204, 148, 78)),
  (60, rgb(160, 98, 50)),
  (74, rgb(114, 66, 36)),
  (88, rgb(66, 38, 24)),
  (100, rgb(28, 20, 17)),
]

pub fn color_of(darkness: Darkness) -> Color {
  next = stops.find_where(stop => stop.0 > darkness) else return stops[stops.size - 1].1
  ((start, from), (end, to)) = (stops[next - 1], stops[next])
  (done, whole) = (darkness - start, end - start)
  rgb(
    blend(from.red(), to.red(), done, whole),
    blend(from.green(), to.green(), done, whole),
    blend(from.blue(), to.blue(), done, whole),
  )
}

fn blend(from: Int, to: Int, done: Int, whole: Int) -> u8 { u8(from + (to - from) * done / whole) }

pub const darkest_drinkable = 95

pub table shade_name(darkness: Darkness) -> Str {
  0..=17  => "Green"
  18..=35 => "Yellow"
  36..=54 => "Tan"
  55..=66 => "Cinnamon"
  67..=76 => "Light"
  77..=84 => "Medium"
  85..=95 => "Dark"
  else    => "Burnt"
}

expect color_of(0) == stops[0].1 and color_of(100) == stops[7].1
expect color_of(6) == rgb(170, 178, 123)
expect shade_name(darkest_drinkable) == "Dark" and shade_name(darkest_drinkable + 1) == "Burnt"

test "the shades come in order, and the beans only darken once they've yellowed" {
  names = List.filled_by(101, darkness => Text(shade_name(darkness)))
  expect Set.of(names).map(name => (name, names.find(name) else -1)) == [
    ("Green", 0), ("Yellow", 18), ("Tan", 36), ("Cinnamon", 55), ("Light", 67), ("Medium", 77),
    ("Dark", 85), ("Burnt", 96),
  ]

  for darkness in 24..100 {
    (lighter, darker) = (color_of(darkness), color_of(darkness + 1))
    expect darker.red() <= lighter.red()
      and darker.green() < lighter.green()
      and darker.blue() <= lighter.blue()
  }
}
