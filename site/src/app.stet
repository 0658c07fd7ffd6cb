import widgets/toasts
import widgets/tooltips
import ./state/commands
import ./views/batch_tools { BatchTools }
import ./views/help { Help }
import ./views/notices { Notices }
import ./views/recipe_panel { RecipePanel }
import ./views/results { Results }
import ./views/timeline { Timeline }
import ./views/top_bar { TopBar }
import ./views/trays { Trays }

view Page() {
  <div class="app" on.keydown={commands.press(event)}>
    <TopBar/>
    <Notices/>
    <main>
      <Trays/>
      <BatchTools/>
      <Timeline/>
      <RecipePanel/>
      <Results/>
    </main>
    if commands.is_help_open { <Help on.close={commands.show_help(false)}/> }
    <toasts.ToastList/>
    <tooltips.Tooltips/>
  </div>
}
