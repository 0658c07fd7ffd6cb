import widgets/toasts
import widgets/tooltips
import ./state/dragging
import ./views/recipe_panel { RecipePanel }
import ./views/results { Results }
import ./views/timeline { Timeline }
import ./views/top_bar { TopBar }
import ./views/trays { Trays }

view Page() {
  <div class="app" on.keydown.escape={if dragging.is_dragging { dragging.cancel() }}>
    <TopBar/>
    <main>
      <Trays/>
      <Timeline/>
      <RecipePanel/>
      <Results/>
    </main>
    <toasts.ToastList/>
    <tooltips.Tooltips/>
  </div>
}
