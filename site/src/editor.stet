// Which box is selected, and what can be done to it.
import ./desk
import ./entries
import ./playhead
import ./rules/ad { Ad, most_showings }
import ./rules/pace
import ./rules/placing
import ./rules/rewording { Stay }
import ./rules/timed_box { Kind, TimedBox }
import ./rules/typeset

pub table Settings | label: Str {
  box              | "Box"
  rules            | "Rules"
}

pub var settings = Settings.box
pub var selected_id: Size? = none

// The selected box's place in the list. It's none if that box has gone, as after an Undo.
pub live selected: Size? = if @selected_id is some(id) { desk.ad.position_of(id) } else { none }

pub fn show_settings(chosen: Settings) { @settings = chosen }

pub fn select(id: Size) { (@selected_id, @settings) = (id, :box) }

pub fn deselect() { @selected_id = none }

// Selects a box, and goes to it if it isn't in the picture.
pub fn reveal_box(box: TimedBox) {
  select(box.id)
  if not box.span.has(playhead.frame) { playhead.go_to(box.span.start) }
}

pub fn add(kind: Kind) {
  playhead.go_to(playhead.frame)
  box = placing.new_box(desk.ad, kind, playhead.frame)
  desk.change(work => select(work.submission.ad.add(box)))
  Window.focus("wording")
}

pub fn show_again() {
  box = copy desk.ad.boxes[@selected else return]
  if desk.ad.showing_count(box.text_id()) == most_showings {
    return entries.refuse("A text can have up to {most_showings} showings, from a to z.")
  }

  playhead.go_to(playhead.frame)
  span = placing.span_from(desk.ad, playhead.frame, box.span.length())
  desk.change(work => if work.submission.ad.show_again(box.id, span) is some(id) { select(id) })
}

pub fn make_separate() {
  id = @selected_id else return
  desk.change(work => work.submission.ad.separate(id))
}

pub fn read_it_here() {
  id = @selected_id else return
  desk.change(work => work.submission.ad.mark(id))
}

const wont_fit = "That much text won't fit in the picture at that size."

// Changes the selected box's frames, place or sizes, and makes its area fit its words.
pub fn change_box(changed: fn(TimedBox) -> TimedBox) {
  box = copy desk.ad.boxes[@selected else return]
  fitted = typeset.fitted(changed(box)) else return entries.refuse(wont_fit)
  desk.change(work => work.submission.ad.update(fitted))
}

// Returns the stay in the wording's field, for the next key.
pub fn reword(take stay: Stay, wording: Str) -> Stay {
  at = @selected else return stay
  text = desk.ad.boxes[at].text_id()
  if stay.retype(desk.ad, at, wording) is some(changed) {
    desk.change(work => work.submission.ad = copy changed, field: "wording {text}")
  } else {
    entries.refuse(wont_fit)
  }

  stay
}

pub fn set_first_frame(frame: Int) {
  if not accepts(frame) { return }
  change_box(
    box => pace.in_frames(box, placing.with_first_frame(box.span, frame, desk.ad.frames()))
  )
}

pub fn set_last_frame(frame: Int) {
  if accepts(frame) {
    change_box(box => pace.in_frames(box, placing.with_last_frame(box.span, frame)))
  }
}

fn accepts(frame: Int) -> Bool {
  if 0 <= frame <= playhead.last_frame { return true }
  entries.refuse("Give a frame from 0 to {playhead.last_frame}.")
  false
}

pub fn link_to(headlines: [Size]) {
  claim before Ad.link(_, _, linked) { linked == headlines }

  text = desk.ad.boxes[@selected else return].text_id()
  desk.change(work => work.submission.ad.link(text, headlines))
}

pub fn set_takes_turns(takes_turns: Bool) {
  text = desk.ad.boxes[@selected else return].text_id()
  desk.change(work => work.submission.ad.set_takes_turns(text, takes_turns))
}

pub fn delete() {
  id = @selected_id else return
  desk.change(work => work.submission.ad.remove(id))
  deselect()
}
