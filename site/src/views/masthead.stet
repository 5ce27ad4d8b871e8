// The bar along the top of the page.
import icons { Icon }
import uploads
import widgets/dialog
import widgets/menus
import widgets/shortcuts
import ../commands
import ../desk
import ../rules/examples { Example }
import ../rules/recent
import ../submissions

pub view Masthead() {
  <header class="masthead">
    <h1>"Time for the " <small>"Small Print"</small></h1>
    <input
      class="title"
      aria-label="Advertisement's name"
      placeholder="Name this advertisement"
      value={desk.submission.title}
      on.input={desk.change(work => work.submission.title = copy value, field: "title")}
      on.blur={desk.end_step()}
    />
    <div class="tools">
      <FileButtons/>
      <button
        class="ghost icon"
        aria-label="Undo"
        data-tip="Undo"
        disabled={not desk.can_undo}
        on.click={desk.undo_change()}
      >
        <Icon name={icons.undo_2}/>
      </button>
      <button
        class="ghost icon"
        aria-label="Redo"
        data-tip="Redo"
        disabled={not desk.can_redo}
        on.click={desk.redo_change()}
      >
        <Icon name={icons.redo_2}/>
      </button>
      <button
        class="ghost icon wide-only"
        aria-label="Shortcuts"
        data-tip="Shortcuts"
        on.click={commands.run(:help)}
      >
        <Icon name={icons.keyboard}/>
      </button>
    </div>
  </header>
  if commands.shows_help { <Help/> }
}

view FileButtons() {
  <button class="ghost" on.click={submissions.start_blank()}>
    <Icon name={icons.file_plus}/>"New"
  </button>
  <menus.Menu class="ghost">
    view label() { "Examples"<Icon name={icons.chevron_down}/> }
    for example in Example.all {
      <menus.MenuItem on.click={submissions.start(example.submission())}>
        {example.label}
      </menus.MenuItem>
    }
  </menus.Menu>
  if not desk.recent.is_empty() { <RecentMenu/> }
  <uploads.FileButton
    class="ghost"
    accept=".json"
    multiple={false}
    on.files={for file in value { submissions.open(file) }}
  >
    "Open"
  </uploads.FileButton>
  <button class="ghost" on.click={submissions.save()}>"Save"</button>
}

view RecentMenu() {
  <menus.Menu class="ghost">
    view label() { "Recent"<Icon name={icons.chevron_down}/> }
    for at, submission in desk.recent key at {
      <menus.MenuItem on.click={submissions.start(submission)}>
        {recent.label(submission)}
      </menus.MenuItem>
    }
    <hr/>
    <menus.MenuItem on.click={submissions.clear_recent()}>"Clear this list"</menus.MenuItem>
  </menus.Menu>
}

view Help() {
  <dialog.Dialog
    aria-label="Keyboard shortcuts"
    on.close={commands.close_help()}
    on.keydown={commands.press_undo_or_redo(event)}
  >
    <h2>"Keyboard shortcuts"</h2>
    <shortcuts.Sheet commands={commands.commands}/>
    <footer><button on.click={commands.close_help()}>"Close"</button></footer>
  </dialog.Dialog>
}
