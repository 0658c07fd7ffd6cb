fn sample(grams: Int, moisture: Int) -> Batch { Batch { id: 0, name: "Sample", grams, moisture } }

fn after(seconds: Int, batch: Batch, heat: Int = 80, air: Int = 40) -> Drum {
  var drum = Drum(batch, 200)
  for _ in 0..seconds { drum.run(heat, air) }

  drum
}

test "the first second matches a sum done by hand" {
  // The beans take 2.72 × 180 = 489.6 J, and need 267 × 1.5 + 33 × 4.2 = 539.1 J for a degree. The
  // drum gets 880 J, and gives those 489.6 to the beans and 2.1 × 180 = 378 to the room.
  drum = after(1, sample(300, 110))
  expect drum.bean_reading() == 20_91
  expect drum.drum_reading() == 200_01
}

test "dry beans give off heat of their own from 185 °C, and no more of it past 225 °C" {
  // With the drum as hot as they are, each degree over 185 adds 0.003 / 1.5 °C in a second.
  for (degrees, expected) in [(180.0, 180_00), (205.0, 205_04), (225.0, 225_08), (260.0, 260_08)] {
    var drum = Drum {
      ..Drum(sample(300, 110), 200),
      temperature: degrees,
      bean_temperature: degrees,
      water_grams: 0.0,
    }

    drum.run(0, 0)
    expect drum.bean_reading() == expected
  }
}

test "heavier beans, wetter beans and less heat are each slower" {
  usual = after(300, sample(300, 110)).bean_reading()
  expect after(300, sample(400, 110)).bean_reading() < usual
  expect after(300, sample(300, 130)).bean_reading() < usual
  expect after(300, sample(300, 110), heat: 70).bean_reading() < usual
}

test "more air heats the beans at first, and cools the drum" {
  batch = sample(300, 110)
  expect after(60, batch, air: 90).bean_reading() > after(60, batch).bean_reading()
  expect after(60, batch, air: 90).drum_reading() < after(60, batch).drum_reading()
}

test "wetter beans crack later" {
  expect [90, 110, 130].map(moisture => crack_point(sample(300, moisture)))
    == [194_40, 196_00, 197_60]
}

test "beans never get colder than the room, or lighter" (batch: Batch, settings: List<(u8, u8)>) {
  var drum = Drum(batch, 200)
  for (heat, air) in settings {
    for _ in 0..60 {
      darkness = drum.darkness()
      drum.run(heat % 101, air % 101)
      expect drum.darkness() >= darkness and drum.bean_reading() >= 20_00
    }
  }
}
