import json { Json }
import ./batch { Name }
import ./cue { Cue, Second }

pub type Percent = Int where 0 <= it <= 100
pub type Preheat = Int where 100 <= it <= 250

// That's many more than a person could follow by hand, and few enough to preview at once.
pub const most_keyframes = 50

pub table Control | label: Str {
  heat            | "Heat"
  air             | "Air"
}

// When its cue comes, a keyframe begins to turn a control to `level`, which takes `glide` seconds.
// It glides away from its cue and not toward it, so that nothing moves before the milestone.
pub data Keyframe { key id: Size, cue: Cue, control: Control, level: Percent, glide: Second = 0 }

// `heat` and `air` are where the controls begin, and `drop` ends the roast. The keyframes are in
// the order in which the roaster means them to fire.
pub data Recipe {
  name: Name,
  preheat: Preheat,
  heat: Percent,
  air: Percent,
  keyframes: List<Keyframe>,
  drop: Cue,
}

pub Recipe is Json

// A recipe's steps are its keyframes and then its drop. This returns the cue of each.
pub fn Recipe.cues(self) -> List<Cue> {
  claim result.size == @keyframes.size + 1 and result[@keyframes.size] == @drop
  claim every step in 0..@keyframes.size { result[step] == @keyframes[step].cue }

  var cues = @keyframes.map(keyframe => keyframe.cue)
  cues.push(@drop)
  cues
}

pub fn Recipe.drop_step(self) -> Size { @keyframes.size }

pub fn Recipe.set_cue(edit self, step: Size, cue: Cue) {
  if step == @drop_step() { @drop = cue } else { @keyframes[step].cue = cue }
}
