// The batches side by side, as they are under the playhead.
import icons { Icon }
import ../rules/batch { most_batches }
import ../rules/color { shade_name }
import ../rules/findings { findings }
import ../rules/phases { Phases }
import ../rules/roast { Roast }
import ../rules/wording { clock, degrees, tenths }
import ../state/bench
import ../state/playback
import ./batch_editor { BatchEditor, add_batch }
import ./beans { Beans }

pub view Trays() {
  <section class="trays" tabindex="-1" aria-label="Batches">
    for roast in bench.roasts key roast.batch.id { <Tray roast={roast}/> }
    if bench.roasts.size < most_batches {
      <button
        class="add-batch ghost"
        aria-label="Add a batch"
        data-tip="Add a batch"
        on.click={add_batch()}
      >
        <Icon name={icons.plus}/>
      </button>
    }
  </section>
}

view Tray(roast: Roast) {
  live batch = roast.batch
  live is_followed = @batch.id == bench.followed.batch.id
  live phases = Phases(roast)
  live problems = findings(roast).size
  live reading = roast.at(playback.now)

  <article class="tray panel batch-{@batch.id}" class.followed={@is_followed}>
    <Beans roast={roast} now={playback.now}/>
    <div class="about">
      <h2>
        <button class="plain follow" aria-pressed={@is_followed} on.click={bench.follow(@batch.id)}>
          {@batch.name}
        </button>
      </h2>
      <p class="sample muted">"{@batch.grams} g · {tenths(@batch.moisture)}% water"</p>
      <p class="temperature">{degrees(@reading.beans)}</p>
      if @phases.at(playback.now) is some(phase) {
        <p class="stage">
          "{phase.label} · {tenths(roast.rise(playback.now).floor_div(10))} °C/min"
        </p>
        <p class="dials muted">"Heat {@reading.heat}% · Air {@reading.air}%"</p>
      } else {
        <p class="stage">
          "{if roast.is_cut_off() { "Cut off" } else { "Dropped" }} at {clock(roast.duration())}"
        </p>
        <p class="dials muted">"{shade_name(@reading.darkness)}, color {@reading.darkness}"</p>
      }
    </div>
    <BatchEditor batch={@batch}/>
    if @problems > 0 {
      <a
        class="problems badge warning"
        href="#findings-{@batch.id}"
        aria-label="{@problems.with_noun("finding", "findings")} for {@batch.name}"
      >
        <Icon name={icons.triangle_alert}/>"{@problems}"
      </a>
    }
  </article>
}
