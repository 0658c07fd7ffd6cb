import json { Json }
import ./trims { Trims }

pub type Name = Text
  where not it.is_blank() and it.char_count() <= 40, "Enter a name of 1 to 40 characters."

// These are what the modeled drum can hold, and a little more than the range that green coffee has.
pub type Grams = Int where 100 <= it <= 600
pub type Permille = Int where 70 <= it <= 150

// There's a color on the page for each id.
pub const most_batches = 6
pub type BatchId = Int where 0 <= it < most_batches

// A sample of green coffee. `moisture` is the water's share of its weight.
pub data Batch {
  key id: BatchId,
  name: Name,
  grams: Grams,
  moisture: Permille,
  trims: Trims = Trims {},
}

pub Batch is Json
