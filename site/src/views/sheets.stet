// A sheet for each batch, to take to the machine.
import icons { Icon }
import storage
import extra/data_table { Query }
import widgets/dialog
import ../rules/color { shade_name }
import ../rules/findings { findings }
import ../rules/recipe { most_keyframes }
import ../rules/roast { Roast }
import ../rules/rounding { rounded_figures }
import ../rules/sheet { Figures, Line, exact_figures }
import ../rules/wording { clock, degrees, tenths }
import ../state/bench
import ./results { Length }

// This is saved apart from the plan, so that Undo and files leave it alone.
live rounds_times = storage.slot("rounds_times", false)

pub view Sheets(on.close) {
  <dialog.Dialog class="sheets" aria-label="Roast sheets" on.close={on.close()}>
    <header class="row">
      <h2>"Roast sheets"</h2>
      <button class="primary end" on.click={Window.print()}>
        <Icon name={icons.printer}/>"Print"
      </button>
      <button on.click={on.close()}>"Close"</button>
    </header>
    <label class="rounding">
      <input type="checkbox" checked={@rounds_times.value} on.change={@rounds_times.set(checked)}/>
      "Round times to 5 seconds"
    </label>
    for roast in bench.roasts key roast.batch.id {
      <Sheet roast={roast} is_rounded={@rounds_times.value}/>
    }
  </dialog.Dialog>
}

view Sheet(roast: Roast, is_rounded: Bool) {
  live figures = if is_rounded { rounded_figures(roast) } else { exact_figures(roast) }
  (batch, charge) = (roast.batch, roast.trimmed)

  <article id="sheet-{batch.id}" class="roast-sheet" aria-label="Sheet for {batch.name}">
    <h3>{batch.name}</h3>
    <dl class="setup">
      <Fact name="Recipe">{roast.recipe.name}</Fact>
      <Fact name="Batch">"{batch.grams} g, {tenths(batch.moisture)}% water"</Fact>
      <Fact name="Charge">"{charge.preheat} °C drum, {charge.heat}% heat, {charge.air}% air"</Fact>
    </dl>
    if is_rounded { <p>"Times are rounded to 5 seconds."</p> }
    <Steps batch={batch.name} lines={@figures.lines}/>
    <Ending roast={roast} figures={@figures}/>
  </article>
}

view Steps(batch: Str, lines: List<Line>) {
  live columns = [
    ("step", "Step"), ("cue", "Cue"), ("change", "Change"), ("glide", "Glide"), ("time", "Time"),
    ("beans", "Beans"),
  ].map(((field, label)) => data_table.column(field, label, has_data: false))
  live table = data_table.table(lines, line => "{line.step}", @columns, Query {
    page_size: most_keyframes + 1,
  })

  <data_table.Table table={@table} label="Steps for {batch}" cards={false}>
    view cell(line, field) { {cell_text(line, field)} }
  </data_table.Table>
}

fn cell_text(line: Line, field: Str) -> Text {
  match field {
    "step" => "{line.step + 1}"
    "cue" => wording.milestone(line.cue)
    "change" => line.keyframe.map(wording.change) else "Drop"
    "glide" => line.keyframe.map(keyframe => clock(keyframe.glide)) else "–"
    "time" => line.firing.map(firing => clock(firing.second)) else "Never fires"
    else => line.firing.map(firing => degrees(firing.beans)) else "–"
  }
}

view Ending(roast: Roast, figures: Figures) {
  live row = figures.row
  live found = findings(roast)

  <dl class="ending">
    <Fact name="First crack">{figures.first_crack.map(clock) else "Never"}</Fact>
    <Fact name="Drying"><Length span={@row.drying}/></Fact>
    <Fact name="Browning"><Length span={@row.browning}/></Fact>
    <Fact name="Development"><Length span={@row.development}/></Fact>
    <Fact name="Roast time">
      "{clock(@row.total)}{if roast.is_cut_off() { ", cut off" } else { "" }}"
    </Fact>
    <Fact name="Color">"{shade_name(@row.darkness)} {@row.darkness}"</Fact>
  </dl>
  <h4>
    if @found.is_empty() { "No findings" } else { "Findings" }
  </h4>
  <ul>
    for i, finding in @found key i { <li>{finding.title}</li> }
  </ul>
}

view Fact(name: Str, children: view()) {
  <div><dt>{name}</dt><dd>children()</dd></div>
}
