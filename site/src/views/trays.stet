// The batches side by side, as they are under the playhead.
import icons { Icon }
import ../rules/batch { most_batches }
import ../rules/color { shade_name }
import ../rules/findings { findings }
import ../rules/phases { Phases }
import ../rules/roast { Roast }
import ../rules/trims { Trims, no_trims }
import ../rules/wording { clock, degrees, signed, signed_points, tenths }
import ../state/bench
import ../state/layout { steady }
import ../state/playback
import ./batch_editor { BatchEditor, add_batch }
import ./beans { Beans }

pub view Trays() {
  <section class="trays" tabindex="-1" aria-label="Batches">
    for roast in bench.roasts key roast.batch.id { <Tray roast={roast}/> }
    if bench.roasts.size < most_batches {
      <button
        class="add-batch ghost"
        aria-label="Add a batch"
        data-tip="Add a batch"
        on.click={add_batch()}
      >
        <Icon name={icons.plus}/>
      </button>
    }
  </section>
}

view Tray(roast: Roast) {
  live batch = roast.batch
  live is_followed = bench.is_followed(@batch.id)
  live trims = steady(@batch.trims)

  <article class="tray panel batch-{@batch.id}" class.followed={@is_followed}>
    <div class="face">
      <Beans roast={roast} now={playback.now}/>
      <h2>
        <button class="plain follow" aria-pressed={@is_followed} on.click={bench.follow(@batch.id)}>
          {@batch.name}
        </button>
      </h2>
      <Facts
        class="sample muted"
        first="{@batch.grams} g"
        second="{tenths(@batch.moisture)}% water"
      />
      <Progress roast={roast}/>
    </div>
    if @trims.value != no_trims { <TrimBadges trims={@trims.value}/> }
    <BatchEditor batch={@batch}/>
    <FindingsLink roast={roast}/>
  </article>
}

view Progress(roast: Roast) {
  live phases = Phases(roast)
  live reading = roast.at(playback.now)

  <p class="temperature">{degrees(@reading.beans)}</p>
  if @phases.at(playback.now) is some(phase) {
    <Facts
      class="stage"
      first={phase.label}
      second="{tenths(roast.rise(playback.now).floor_div(10))} °C/min"
    />
    <Facts class="dials muted" first="Heat {@reading.heat}%" second="Air {@reading.air}%"/>
  } else {
    <Facts
      class="stage"
      first={if roast.is_cut_off() { "Cut off" } else { "Dropped" }}
      second={clock(roast.duration())}
    />
    <Facts
      class="dials muted"
      first={shade_name(@reading.darkness)}
      second="Color {@reading.darkness}"
    />
  }
}

view TrimBadges(trims: Trims) {
  <div class="trims" role="group" aria-label="Trims">
    if trims.drum != 0 { <span class="badge">"Drum {signed(trims.drum)} °C"</span> }
    if trims.heat != 0 {
      <span class="badge">"Heat {signed_points(trims.heat)}"</span>
    }
  </div>
}

// These share a line, unless the card is narrow.
view Facts(first: Str, second: Str, ...p) {
  <p ...>{first}<span class="between">" · "</span>{second}</p>
}

view FindingsLink(roast: Roast) {
  live count = findings(roast).size

  if @count > 0 {
    <a
      class="problems badge warning"
      href="#findings-{roast.batch.id}"
      aria-label="{@count.with_noun("finding", "findings")} for {roast.batch.name}"
    >
      <Icon name={icons.triangle_alert}/>"{@count}"
    </a>
  }
}
