import icons { Icon }
import widgets/floating
import widgets/menus
import ../rules/batch { Batch, BatchId }
import ../state/bench
import ./fields { NameField, Setting }

pub fn add_batch() {
  var added: BatchId? = none
  bench.change(plan => added = plan.add_batch())
  id = added else return
  bench.follow(id)
  menus.open_menu("edit-batch-{id}")
}

pub view BatchEditor(batch: Batch) {
  fn adjust(change: fn(edit Batch)) { bench.adjust(plan => plan.change_batch(batch.id, change)) }

  <menus.Popover
    id="edit-batch-{batch.id}"
    class="edit-batch ghost icon small"
    aria-label="Edit {batch.name}"
    popup_label="Edit {batch.name}"
    popup_class="batch-editor"
    placement={floating.Placement { align: :end }}
  >
    view label() { <Icon name={icons.pencil}/> }
    <div class="settings">
      <NameField
        aria-label="Batch name"
        name={batch.name}
        on.rename={bench.change(plan => plan.change_batch(batch.id, it => it.name = value))}
      />
      <Setting
        label="Weight"
        amount={batch.grams}
        least={100}
        most={600}
        unit={:grams}
        on.adjust={adjust(it => it.grams = value)}
      />
      <Setting
        label="Moisture"
        amount={batch.moisture}
        least={70}
        most={150}
        unit={:moisture}
        on.adjust={adjust(it => it.moisture = value)}
      />
      <Setting
        label="Drum trim"
        amount={batch.trims.drum}
        least={-40}
        most={40}
        step={5}
        unit={:drum_trim}
        on.adjust={adjust(it => it.trims.drum = value)}
      />
      <Setting
        label="Heat trim"
        amount={batch.trims.heat}
        least={-30}
        most={30}
        unit={:heat_trim}
        on.adjust={adjust(it => it.trims.heat = value)}
      />
      <button
        class="ghost small"
        disabled={bench.roasts.size == 1}
        on.click={bench.change(plan => plan.remove_batch(batch.id))}
      >
        <Icon name={icons.trash_2}/>"Remove this batch"
      </button>
    </div>
  </menus.Popover>
}
