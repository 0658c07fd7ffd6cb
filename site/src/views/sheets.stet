// A sheet for each batch, to take to the machine.
import icons { Icon }
import extra/data_table { Query }
import widgets/dialog
import ../rules/color { shade_name }
import ../rules/findings { findings }
import ../rules/outcome { outcome }
import ../rules/recipe { most_keyframes }
import ../rules/roast { Roast }
import ../rules/sheet { Line, sheet_lines }
import ../rules/wording { clock, degrees, tenths }
import ../state/bench
import ./results { Length }

pub view Sheets(on.close) {
  <dialog.Dialog class="sheets" aria-label="Roast sheets" on.close={on.close()}>
    <header class="row">
      <h2>"Roast sheets"</h2>
      <button class="primary end" on.click={Window.print()}>
        <Icon name={icons.printer}/>"Print"
      </button>
      <button on.click={on.close()}>"Close"</button>
    </header>
    for roast in bench.roasts key roast.batch.id { <Sheet roast={roast}/> }
  </dialog.Dialog>
}

view Sheet(roast: Roast) {
  (batch, charge) = (roast.batch, roast.trimmed)

  <article id="sheet-{batch.id}" class="roast-sheet" aria-label="Sheet for {batch.name}">
    <h3>{batch.name}</h3>
    <dl class="setup">
      <Fact name="Recipe">{roast.recipe.name}</Fact>
      <Fact name="Batch">"{batch.grams} g, {tenths(batch.moisture)}% water"</Fact>
      <Fact name="Charge">"{charge.preheat} °C drum, {charge.heat}% heat, {charge.air}% air"</Fact>
    </dl>
    <Steps roast={roast}/>
    <Ending roast={roast}/>
  </article>
}

view Steps(roast: Roast) {
  live columns = [
    ("step", "Step"), ("cue", "Cue"), ("change", "Change"), ("glide", "Glide"), ("time", "Time"),
    ("beans", "Beans"),
  ].map(((field, label)) => data_table.column(field, label, has_data: false))
  live table = data_table.table(sheet_lines(roast), line => "{line.step}", @columns, Query {
    page_size: most_keyframes + 1,
  })

  <data_table.Table table={@table} label="Steps for {roast.batch.name}" cards={false}>
    view cell(line, field) { {cell_text(line, field)} }
  </data_table.Table>
}

fn cell_text(line: Line, field: Str) -> Text {
  match field {
    "step" => "{line.step + 1}"
    "cue" => wording.milestone(line.cue)
    "change" => line.keyframe.map(wording.change) else "Drop"
    "glide" => line.keyframe.map(keyframe => clock(keyframe.glide)) else "–"
    "time" => line.firing.map(firing => clock(firing.second)) else "Never fires"
    else => line.firing.map(firing => degrees(firing.beans)) else "–"
  }
}

view Ending(roast: Roast) {
  live row = outcome(roast)
  live found = findings(roast)

  <dl class="ending">
    <Fact name="First crack">{roast.log.first_crack.map(clock) else "Never"}</Fact>
    <Fact name="Drying"><Length span={@row.drying}/></Fact>
    <Fact name="Browning"><Length span={@row.browning}/></Fact>
    <Fact name="Development"><Length span={@row.development}/></Fact>
    <Fact name="Roast time">
      "{clock(@row.total)}{if roast.is_cut_off() { ", cut off" } else { "" }}"
    </Fact>
    <Fact name="Color">"{shade_name(@row.darkness)} {@row.darkness}"</Fact>
  </dl>
  <h4>
    if @found.is_empty() { "No findings" } else { "Findings" }
  </h4>
  <ul>
    for i, finding in @found key i { <li>{finding.title}</li> }
  </ul>
}

view Fact(name: Str, children: view()) {
  <div><dt>{name}</dt><dd>children()</dd></div>
}
