// The recipes and batches that the page comes with.
import ./batch { Batch }
import ./plan { Plan }
import ./recipe { Keyframe, Recipe }

// It's nearly right, and leaves a newcomer a stall and a muddled order to mend.
const house = Recipe {
  name: "House sample roast",
  preheat: 210,
  heat: 90,
  air: 30,
  keyframes: [
    Keyframe { id: 0, cue: :time(120), control: :air, level: 45, glide: 30 },
    Keyframe { id: 1, cue: :temperature(150), control: :heat, level: 75, glide: 30 },
    Keyframe { id: 2, cue: :time(330), control: :air, level: 60, glide: 30 },
    Keyframe { id: 3, cue: :temperature(180), control: :heat, level: 55, glide: 45 },
    Keyframe { id: 4, cue: :crack(0), control: :heat, level: 35, glide: 20 },
    Keyframe { id: 5, cue: :crack(30), control: :air, level: 80, glide: 20 },
  ],
  drop: :crack(100),
}

pub const first_plan = Plan {
  recipe: house,
  batches: [
    Batch { id: 0, name: "Alto Sol", grams: 220, moisture: 95 },
    Batch { id: 1, name: "La Loma", grams: 300, moisture: 110 },
    Batch { id: 2, name: "Río Claro", grams: 420, moisture: 125 },
  ],
}
