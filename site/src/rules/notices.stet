// The notices of saved text that the page couldn't read. Each has a copy of the text, since the
// next save writes over the original.
import json { Json }

// Each one's name is its key in the browser's storage.
pub table Slot | complaint: Str {
  plan         | "Your saved plan couldn't be read, so the page began again from the example."
  earlier      | "Your earlier plans couldn't be read, so that list began again."
}

pub data Notice { slot: Slot, text: Text, is_dismissed: Bool = false }
pub Notice is Json

// `unreadable` is the text that's now in the slot, if it can't be read. A dismissed notice is
// remembered for as long as its text is there, so that it doesn't return at each visit.
pub fn updated(notices: [Notice], slot: Slot, unreadable: Text?) -> List<Notice> {
  claim if unreadable is some(text) {
    any notice in result { notice.slot == slot and notice.text == text }
  }

  claim every notice in notices { notice.is_dismissed or result.has(notice) }
  claim every notice in result {
    notices.has(notice) or (notice.text == unreadable and not notice.is_dismissed)
  }

  var kept = notices.filter(it => not it.is_dismissed or it.slot != slot or it.text == unreadable)
  if unreadable is some(text) and not kept.any(it => it.slot == slot and it.text == text) {
    kept.push(Notice { slot, text })
  }

  kept
}
