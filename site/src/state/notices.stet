// Watches for saved text that can't be read, and keeps a notice of each until it's dismissed.
import browser
import json
import storage
import ../rules/keeping { Kept }
import ../rules/notices { Notice, Slot, updated }
import ../rules/plan { Plan }
import ./bench
import ./earlier

live saved = storage.slot("notices", List<Notice>())
live other_tabs = storage.watch("", on.outside_change: check())

pub live showing = @saved.value.filter(notice => not notice.is_dismissed)

task check_on_change {
  restart on bench.is_unreadable, earlier.is_unreadable

  check()
}

pub fn check() {
  for slot in Slot.all {
    text = unreadable_text(slot)

    // A needless save would raise an alarm in a browser that allows no storage.
    if updated(@saved.value, slot, text) != @saved.value {
      @saved.change(list => list = updated(list, slot, text))
    }
  }
}

fn unreadable_text(slot: Slot) -> Text? {
  text = try Storage.get(:local, slot.name)
  is_readable = match slot {
    :plan => json.try_decode<Plan>(text) is not none
    :earlier => json.try_decode<List<Kept>>(text) is not none
  }

  if is_readable { none } else { text }
}

pub fn dismiss(notice: Notice) {
  @saved.change(list => {
    if edit list.first_where(it => it == notice) is some(found) { found.is_dismissed = true }
  })
}

pub fn download(notice: Notice) {
  Files.download(File([notice.text], "unreadable {notice.slot.name}.txt"))
}
