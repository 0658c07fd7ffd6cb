// The heat model. A burner heats the drum, the drum heats the beans, and air does both a favor and
// a harm: it carries heat into the beans, and out of the roaster. The numbers were chosen to look
// like a small drum roaster, and weren't measured on one.
import ./batch { Batch }
import ./cue { Hundredths }

const room_temperature = 20.0
const burner_watts = 1100.0

// These are in joules for each degree, and for the beans and their water, for each gram too.
const drum_capacity = 1500.0
const bean_capacity = 1.5
const water_capacity = 4.2

const joules_to_boil_a_gram = 2260.0

// How far the beans have browned, from 0 for green to 100 for black.
pub type Darkness = Int where 0 <= it <= 100

// A drum with a batch in it. `browning` is the minutes at 200 °C that would color the beans as
// much.
pub type Drum {
  temperature: F64,
  bean_temperature: F64,
  contact: F64,
  dry_grams: F64,
  water_grams: F64,
  browning: F64,
}

pub fn Drum.new(batch: Batch, preheat: Int) -> Drum {
  grams = F64(batch.grams)
  water_grams = grams * F64(batch.moisture) / 1000.0
  Drum {
    temperature: F64(preheat),
    bean_temperature: room_temperature,
    // Beans in a deep pile shield each other, so twice the batch takes in less than twice the heat.
    contact: (grams / 300.0).pow(0.85),
    dry_grams: grams - water_grams,
    water_grams,
    browning: 0.0,
  }
}

// Runs for one second, with each dial at a percentage.
pub fn Drum.run(edit self, heat: Int, air: Int) {
  airflow = F64(air) / 100.0
  to_beans = (2.2 + 1.3 * airflow) * @contact * (@temperature - @bean_temperature)
  to_room = (1.5 + 1.5 * airflow) * (@temperature - room_temperature)
  boiled_off = @water_grams * (2.0 + airflow) * max(@bean_temperature - 70.0, 0.0) / 100_000.0

  // Near first crack the beans begin to give off heat of their own.
  from_within = 0.003 * @dry_grams * (@bean_temperature - 185.0).clamp(0.0, 40.0)
  capacity = @dry_grams * bean_capacity + @water_grams * water_capacity

  @temperature += (burner_watts * F64(heat) / 100.0 - to_beans - to_room) / drum_capacity
  @bean_temperature += (to_beans + from_within - boiled_off * joules_to_boil_a_gram) / capacity
  @water_grams -= boiled_off
  @browning += ((@bean_temperature - 200.0) / 10.0).exp() / 60.0
}

pub fn Drum.drum_reading(self) -> Hundredths { hundredths(@temperature) }

pub fn Drum.bean_reading(self) -> Hundredths { hundredths(@bean_temperature) }

// Color depends on time as well as heat, so it goes by the temperature that would brown the beans
// this much in one minute. That's green up to 120 °C, and black from 245 °C.
pub fn Drum.darkness(self) -> Darkness {
  if @browning == 0.0 { return 0 }
  equivalent = 200.0 + 10.0 * @browning.ln()
  ((equivalent - 120.0) * 0.8).round().to_int_clamped(0, 100)
}

// Beans with 11% water crack at 196 °C, and each point more adds 0.8 °C.
pub fn crack_point(batch: Batch) -> Hundredths {
  claim 192_00 < result < 200_00

  196_00 + (batch.moisture - 110) * 8
}

fn hundredths(degrees: F64) -> Hundredths {
  (degrees * 100.0).round().to_int() else panic("the model's temperatures are finite")
}
