import icons { Icon }
import locale
import uploads
import widgets/menus
import ../rules/examples
import ../state/bench
import ../state/commands
import ../state/earlier
import ../state/files
import ./results { Verdict }

pub view TopBar() {
  <header class="top">
    <h1><Icon name={icons.bean}/>"Coffee Roast Timeline"</h1>
    <div class="wide-only"><Verdict/></div>
    <div class="tools row end">
      <menus.Menu class="ghost">
        view label() { <Icon name={icons.book_open}/>"Recipes" }
        for recipe in examples.recipes key recipe.name {
          <menus.MenuItem on.click={files.load_example(recipe)}>{recipe.name}</menus.MenuItem>
        }
        if not earlier.kept.is_empty() { <Earlier/> }
      </menus.Menu>
      <uploads.FileButton
        class="ghost"
        aria-label="Open"
        accept=".json"
        multiple={false}
        on.files={for file in value { files.open(file) }}
      >
        <Icon name={icons.folder_open}/><span class="wide-only">"Open"</span>
      </uploads.FileButton>
      <button class="ghost" aria-label="Download" on.click={files.download()}>
        <Icon name={icons.download}/><span class="wide-only">"Download"</span>
      </button>
      <button
        class="ghost icon"
        aria-label="Undo"
        data-tip="Undo"
        disabled={not bench.can_undo}
        on.click={bench.undo()}
      >
        <Icon name={icons.undo_2}/>
      </button>
      <button
        class="ghost icon"
        aria-label="Redo"
        data-tip="Redo"
        disabled={not bench.can_redo}
        on.click={bench.redo()}
      >
        <Icon name={icons.redo_2}/>
      </button>
      <button
        class="ghost icon"
        aria-label="Help"
        data-tip="How it works"
        on.click={commands.show_help(true)}
      >
        <Icon name={icons.circle_question_mark}/>
      </button>
    </div>
  </header>
}

view Earlier() {
  <hr/>
  <div class="earlier" role="group" aria-label="Earlier">
    <p class="muted" aria-hidden="true">"Earlier"</p>
    for i, kept in earlier.kept key i {
      <menus.MenuItem on.click={files.bring_back(kept.plan)}>
        <span class="kept-name">{kept.plan.recipe.name}</span>
        <small class="muted">{locale.date_time(kept.replaced_at)}</small>
      </menus.MenuItem>
    }
  </div>
}
