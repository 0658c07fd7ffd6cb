import extra/data_table
import ../rules/color { color_of, shade_name }
import ../rules/outcome { Outcome, Span, outcome }
import ../rules/verdict { verdict }
import ../rules/wording { clock, degrees }
import ../state/bench
import ./findings { Findings }

pub view Results() {
  live columns = [
    data_table.column("name", "Batch"),
    data_table.column("drying.seconds", "Drying"),
    data_table.column("browning.seconds", "Browning"),
    data_table.column("development.seconds", "Development"),
    data_table.column("total", "Roast time"),
    data_table.column("temperature", "At the drop"),
    data_table.column("darkness", "Color"),
  ]
  live table = data_table.table(bench.roasts.map(outcome), row => "{row.id}", @columns)

  <section class="results panel" aria-label="Results">
    <header class="row"><h2>"Results"</h2><Verdict/></header>
    <data_table.Table table={@table} label="Phases and color of each batch" class="in-pane">
      view cell(row, field) { <Cell row={row} field={field}/> }
    </data_table.Table>
    <Findings/>
  </section>
}

pub view Verdict() {
  match verdict(bench.roasts) {
    :alone => <p class="verdict muted">"Add a batch to compare this one with."</p>
    :alike(spread) => <p class="verdict status success">"The batches match, {apart(spread)}."</p>
    :different(spread) => <Differ how={apart(spread)}/>
    :different_times(seconds) => <Differ how="with roast times {clock(seconds)} apart"/>
    :different_shares(points) => <Differ how="with development shares {points} points apart"/>
    :incomparable(batch, flaw) => <p class="verdict status warning">
      "The batches can't be compared: {batch} {flaw.words}."
    </p>
  }
}

view Differ(how: Str) {
  <p class="verdict status warning">"The batches differ, {how}."</p>
}

fn apart(spread: Int) -> Text {
  "with final colors {spread.with_noun("point", "points")} apart"
}

view Cell(row: Outcome, field: Str) {
  match field {
    "name" => <b class="batch-name batch-{row.id}">{row.name}</b>
    "drying.seconds" => <Length span={row.drying}/>
    "browning.seconds" => <Length span={row.browning}/>
    "development.seconds" => <Length span={row.development}/>
    "total" => <b>{clock(row.total)}</b>
    "temperature" => "{degrees(row.temperature)}"
    else => <Shade darkness={row.darkness}/>
  }
}

pub view Length(span: Span) {
  <span>"{clock(span.seconds)} "<small class="muted">"{span.percent}%"</small></span>
}

view Shade(darkness: Int) {
  <span>
    "{shade_name(darkness)} {darkness}"
    <span class="swatch" style.background-color="{color_of(darkness)}"></span>
  </span>
}
