import widgets/toasts
import widgets/tooltips
import ./state/commands
import ./views/batch_tools { BatchTools }
import ./views/help { Help }
import ./views/notices { Notices }
import ./views/recipe_panel { RecipePanel }
import ./views/results { Results }
import ./views/sheets { Sheets }
import ./views/timeline { Timeline }
import ./views/top_bar { TopBar }
import ./views/trays { Trays }

view Page() {
  var shows_sheets = false

  <div class="app" on.keydown={commands.press(event)}>
    <TopBar/>
    <Notices/>
    <main>
      <Trays/>
      <BatchTools on.sheets={@shows_sheets = true}/>
      <Timeline/>
      <RecipePanel/>
      <Results/>
    </main>
    if @shows_sheets { <Sheets on.close={@shows_sheets = false}/> }
    if commands.is_help_open { <Help on.close={commands.show_help(false)}/> }
    <toasts.ToastList/>
    <tooltips.Tooltips/>
  </div>
}
