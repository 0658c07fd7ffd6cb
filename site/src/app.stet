import icons { Icon }
import ./views/results { Results }
import ./views/timeline { Timeline }
import ./views/trays { Trays }

view Page() {
  <div class="app">
    <header class="top">
      <h1><Icon name={icons.bean}/>"Coffee Roast Timeline"</h1>
    </header>
    <main>
      <Trays/>
      <Timeline/>
      <Results/>
    </main>
  </div>
}
