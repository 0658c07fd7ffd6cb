// What went wrong in each batch, side by side.
import icons { Icon }
import ../rules/findings { Finding, findings }
import ../rules/roast { Roast }
import ../rules/wording { clock }
import ../state/bench
import ../state/playback

pub view Findings() {
  <div class="findings">
    for roast in bench.roasts key roast.batch.id { <BatchFindings roast={roast}/> }
  </div>
}

view BatchFindings(roast: Roast) {
  live found = findings(roast)

  fn show(finding: Finding) {
    bench.follow(roast.batch.id)
    playback.seek(finding.second)
    Window.scroll_into_view("timeline")
  }

  <section
    id="findings-{roast.batch.id}"
    class="batch-{roast.batch.id}"
    aria-label="Findings for {roast.batch.name}"
  >
    <h3>{roast.batch.name}</h3>
    if @found.is_empty() {
      <div class="finding clear">
        <Icon name={icons.circle_check}/>
        <p>"Every step fires, in order, and the beans never stall."</p>
      </div>
    }
    for i, finding in @found key i {
      <div class="finding finding-{finding.kind.name}">
        match finding.kind {
          :unreached => <Icon name={icons.hourglass}/>
          :out_of_order => <Icon name={icons.shuffle}/>
          :wasted => <Icon name={icons.circle_slash}/>
          :burnt => <Icon name={icons.flame}/>
          :stall => <Icon name={icons.trending_down}/>
        }
        <div>
          <h4>{finding.title}</h4>
          <p>{finding.detail}</p>
          if not finding.steps.is_empty() {
            <ul>
              for step in finding.steps { <li>{step}</li> }
            </ul>
          }
          <button class="link" on.click={show(finding)}>
            "Show {roast.batch.name} at {clock(finding.second)}"
          </button>
        </div>
      </div>
    }
  </section>
}
