// What beans of each darkness look like, and what a roaster would call them.
import ./drum { Darkness }

pub data Color { red: Int, green: Int, blue: Int }

// Each has a darkness, and the color there. Those between two stops are blended.
const stops: List<(Int, Color)> = [
  (0, Color { red: 150, green: 166, blue: 118 }),
  (12, Color { red: 190, green: 190, blue: 128 }),
  (24, Color { red: 222, green: 190, blue: 104 }),
  (42, Color { red: 204, green: 148, blue: 78 }),
  (60, Color { red: 160, green: 98, blue: 50 }),
  (74, Color { red: 114, green: 66, blue: 36 }),
  (88, Color { red: 66, green: 38, blue: 24 }),
  (100, Color { red: 28, green: 20, blue: 17 }),
]

pub fn color_of(darkness: Darkness) -> Color {
  next = stops.find_where(stop => stop.0 > darkness) else return stops[stops.size - 1].1
  ((start, from), (end, to)) = (stops[next - 1], stops[next])
  (done, whole) = (darkness - start, end - start)
  Color {
    red: from.red + (to.red - from.red) * done / whole,
    green: from.green + (to.green - from.green) * done / whole,
    blue: from.blue + (to.blue - from.blue) * done / whole,
  }
}

pub const darkest_drinkable = 95

pub table shade_name(darkness: Darkness) -> Str {
  0..=17  => "Green"
  18..=35 => "Yellow"
  36..=54 => "Tan"
  55..=66 => "Cinnamon"
  67..=76 => "Light"
  77..=84 => "Medium"
  85..=95 => "Dark"
  else    => "Burnt"
}

expect color_of(0) == stops[0].1 and color_of(100) == stops[7].1
expect color_of(6) == Color { red: 170, green: 178, blue: 123 }
expect shade_name(darkest_drinkable) == "Dark" and shade_name(darkest_drinkable + 1) == "Burnt"

test "the shades come in order, and the beans only darken once they've yellowed" {
  names = List.filled_by(101, darkness => Text(shade_name(darkness)))
  expect Set.of(names).map(name => (name, names.find(name) else -1)) == [
    ("Green", 0), ("Yellow", 18), ("Tan", 36), ("Cinnamon", 55), ("Light", 67), ("Medium", 77),
    ("Dark", 85), ("Burnt", 96),
  ]

  for darkness in 24..100 {
    (lighter, darker) = (color_of(darkness), color_of(darkness + 1))
    expect darker.red <= lighter.red
      and darker.green < lighter.green
      and darker.blue <= lighter.blue
  }
}
