// The keyboard's shortcuts.
import page
import widgets/shortcuts { Command }
import ./desk
import ./editor
import ./gestures
import ./playhead
import ./typing

pub table Shortcut | keys: shortcuts.Keys | label: Str {
  play             | "space"              | "Play or pause"
  previous_frame   | "left"               | "Previous frame"
  next_frame       | "right"              | "Next frame"
  previous_second  | "shift+left"         | "Back a second"
  next_second      | "shift+right"        | "Forward a second"
  mark_first       | "i"                  | "Start the box at the playhead"
  mark_last        | "o"                  | "End the box at the playhead"
  delete           | "delete"             | "Delete the box"
  deselect         | "escape"             | "Deselect the box"
  undo             | "mod+z"              | "Undo"
  redo             | "mod+shift+z"        | "Redo"
  help             | "?"                  | "Show these shortcuts"
}

// The key that a Mac calls Delete.
const mac_delete = Command { id: Shortcut.delete, label: "", keys: "backspace" }

pub live commands = Shortcut.all.map(it => Command { id: it, label: it.label, keys: it.keys })
pub var shows_help = false

var listener = shortcuts.Listener()

pub fn press(event: KeyEvent) {
  if event.key == "Escape" and gestures.is_dragging { return gestures.cancel() }
  if press_undo_or_redo(event) or has_own_use(event) { return }
  if @listener.press(event, @commands + [mac_delete]) is some(shortcut) { run(shortcut) }
}

// Returns false for any other key. These two are never left to the browser, whose own undo changes
// the text of whichever field was last typed in, wherever the cursor is.
pub fn press_undo_or_redo(event: KeyEvent) -> ignorable Bool {
  keys = shortcuts.keys_of(event)
  shortcut = [Shortcut.undo, :redo].first_where(it => keys == it.keys) else return false
  event.prevent_default()
  undo_or_redo(shortcut)
  true
}

action undo_or_redo(shortcut: Shortcut) {
  queue if running

  if shortcut == :undo and typing.is_waiting() { return await typing.take_back() }

  // A click on the button would enter what's typed too, unless the button is disabled.
  if shortcut == :undo or desk.can_redo { await typing.enter() }
  run(shortcut)
}

// Whether the part of the page that has the focus needs this key.
fn has_own_use(event: KeyEvent) -> Bool {
  page.exists("[role=menu]:focus-within") or match event.key {
    " " => page.exists("button:focus, [type=checkbox]:focus, [type=radio]:focus")
    "Escape" => event.in_text_field
    "ArrowLeft" | "ArrowRight" => page.exists(".ledger:focus-within")  // It may scroll sideways.
    else => false
  }
}

pub fn close_help() { @shows_help = false }

pub fn run(shortcut: Shortcut) {
  // Otherwise a key could save a box at the place that it's only being dragged through.
  gestures.cancel()

  match shortcut {
    :play => playhead.play_or_pause()
    :previous_frame => playhead.step(-1)
    :next_frame => playhead.step(1)
    :previous_second => playhead.step(-desk.ad.rate)
    :next_second => playhead.step(desk.ad.rate)
    :mark_first => editor.set_first_frame(playhead.frame)
    :mark_last => editor.set_last_frame(playhead.frame)
    :delete => editor.delete()
    :deselect => editor.deselect()
    :undo => desk.undo_change()
    :redo => desk.redo_change()
    :help => @shows_help = true
  }
}
