// The recipes and batches that the page comes with.
import ./batch { Batch }
import ./plan { Plan }
import ./recipe { Keyframe, Recipe }

// It's nearly right, and leaves a newcomer a stall and a muddled order to mend.
pub const house = Recipe {
  name: "House sample roast",
  preheat: 210,
  heat: 90,
  air: 30,
  keyframes: [
    Keyframe { id: 0, cue: :time(120), control: :air, level: 45, glide: 30 },
    Keyframe { id: 1, cue: :temperature(150), control: :heat, level: 75, glide: 30 },
    Keyframe { id: 2, cue: :time(330), control: :air, level: 60, glide: 30 },
    Keyframe { id: 3, cue: :temperature(180), control: :heat, level: 55, glide: 45 },
    Keyframe { id: 4, cue: :crack(0), control: :heat, level: 35, glide: 20 },
    Keyframe { id: 5, cue: :crack(30), control: :air, level: 80, glide: 20 },
  ],
  drop: :crack(100),
}

pub const by_the_beans = Recipe {
  ..house,
  name: "By the beans",
  keyframes: [
    Keyframe { id: 0, cue: :temperature(110), control: :air, level: 45, glide: 30 },
    Keyframe { id: 1, cue: :temperature(150), control: :heat, level: 80, glide: 30 },
    Keyframe { id: 2, cue: :temperature(170), control: :air, level: 60, glide: 30 },
    Keyframe { id: 3, cue: :temperature(185), control: :heat, level: 65, glide: 45 },
    Keyframe { id: 4, cue: :crack(0), control: :heat, level: 50, glide: 20 },
    Keyframe { id: 5, cue: :crack(30), control: :air, level: 75, glide: 20 },
  ],
}

pub const by_the_clock = Recipe {
  ..house,
  name: "By the clock",
  keyframes: [
    Keyframe { id: 0, cue: :time(120), control: :air, level: 45, glide: 30 },
    Keyframe { id: 1, cue: :time(240), control: :heat, level: 80, glide: 30 },
    Keyframe { id: 2, cue: :time(315), control: :air, level: 60, glide: 30 },
    Keyframe { id: 3, cue: :time(390), control: :heat, level: 65, glide: 45 },
    Keyframe { id: 4, cue: :time(450), control: :heat, level: 50, glide: 20 },
    Keyframe { id: 5, cue: :time(480), control: :air, level: 75, glide: 20 },
  ],
  drop: :time(555),
}

const too_gentle = Recipe {
  name: "Too gentle",
  preheat: 200,
  heat: 80,
  air: 30,
  keyframes: [
    Keyframe { id: 0, cue: :temperature(120), control: :air, level: 55, glide: 30 },
    Keyframe { id: 1, cue: :temperature(150), control: :heat, level: 55, glide: 30 },
    Keyframe { id: 2, cue: :temperature(170), control: :heat, level: 42, glide: 60 },
    Keyframe { id: 3, cue: :crack(0), control: :air, level: 80, glide: 20 },
  ],
  drop: :crack(90),
}

pub const blank = Recipe {
  name: "New recipe",
  preheat: 200,
  heat: 75,
  air: 40,
  keyframes: [],
  drop: :crack(90),
}

pub const recipes = [house, by_the_beans, by_the_clock, too_gentle, blank]

pub const first_plan = Plan {
  recipe: house,
  batches: [
    Batch { id: 0, name: "Alto Sol", grams: 220, moisture: 95 },
    Batch { id: 1, name: "La Loma", grams: 300, moisture: 110 },
    Batch { id: 2, name: "Río Claro", grams: 420, moisture: 125 },
  ],
}
