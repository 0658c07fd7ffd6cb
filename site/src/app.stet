import icons { Icon }
import ./views/timeline { Timeline }

view Page() {
  <div class="app">
    <header class="top">
      <h1><Icon name={icons.bean}/>"Coffee Roast Timeline"</h1>
    </header>
    <main>
      <Timeline/>
    </main>
  </div>
}
