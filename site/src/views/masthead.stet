// The bar along the top of the page.
import icons { Icon }
import ../desk

pub view Masthead() {
  <header class="masthead">
    <h1>"Time for the " <small>"Small Print"</small></h1>
    <input
      class="title"
      aria-label="Advertisement's name"
      placeholder="Name this advertisement"
      value={desk.submission.title}
      on.input={desk.change(work => work.submission.title = copy value, field: "title")}
      on.blur={desk.stop_typing()}
    />
    <div class="tools">
      <button
        class="ghost icon"
        aria-label="Undo"
        data-tip="Undo"
        disabled={not desk.can_undo}
        on.click={desk.undo_change()}
      >
        <Icon name={icons.undo_2}/>
      </button>
      <button
        class="ghost icon"
        aria-label="Redo"
        data-tip="Redo"
        disabled={not desk.can_redo}
        on.click={desk.redo_change()}
      >
        <Icon name={icons.redo_2}/>
      </button>
    </div>
  </header>
}
