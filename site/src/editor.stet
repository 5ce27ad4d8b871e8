// Which box is selected, and what can be done to it. Each entry in its form is carried out here.
import ./desk
import ./entries
import ./playhead
import ./rules/ad { Ad, most_showings }
import ./rules/geometry { Area, picture_height, picture_width }
import ./rules/pace
import ./rules/placing
import ./rules/rewording { Stay }
import ./rules/timed_box { Kind, TimedBox }
import ./rules/typeset

pub table Settings | label: Str {
  box              | "Box"
  rules            | "Rules"
}

pub var settings = Settings.box
pub var selected_id: Size? = none

// The selected box's place in the list. It's none if that box has gone, as after an Undo.
pub live selected: Size? = if @selected_id is some(id) { desk.ad.position_of(id) } else { none }

fn selected_box() -> TimedBox? { desk.ad.boxes[try @selected] }

pub fn show_settings(chosen: Settings) { @settings = chosen }

pub fn select(id: Size) { (@selected_id, @settings) = (id, :box) }

pub fn deselect() { @selected_id = none }

// Selects a box, and goes to it if it isn't in the picture.
pub fn reveal_box(box: TimedBox) {
  select(box.id)
  if not box.span.has(playhead.frame) { playhead.go_to(box.span.start) }
}

pub fn add(kind: Kind) {
  playhead.go_to(playhead.frame)
  box = placing.new_box(desk.ad, kind, playhead.frame)
  desk.change(work => select(work.submission.ad.add(box)))
  Window.focus("wording")
}

pub fn show_again() {
  box = selected_box() else return
  if desk.ad.showing_count(box.text_id()) == most_showings {
    return entries.refuse("A text can have up to {most_showings} showings, from a to z.")
  }

  playhead.go_to(playhead.frame)
  span = placing.span_from(desk.ad, playhead.frame, box.span.length())
  desk.change(work => if work.submission.ad.show_again(box.id, span) is some(id) { select(id) })
}

pub fn make_separate() {
  id = @selected_id else return
  desk.change(work => work.submission.ad.separate(id))
}

pub fn read_it_here() {
  id = @selected_id else return
  desk.change(work => work.submission.ad.mark(id))
}

const wont_fit = "That much text won't fit in the picture at that size."

// Returns the stay in the wording's field, for the next key.
pub fn reword(take stay: Stay, wording: Str) -> Stay {
  at = @selected else return stay
  text = desk.ad.boxes[at].text_id()
  if stay.retype(desk.ad, at, wording) is some(changed) {
    desk.change(work => work.submission.ad = copy changed, field: "wording {text}")
  } else {
    entries.refuse(wont_fit)
  }

  stay
}

pub fn set_first_frame(number: Int) {
  first = entries.frame(number, playhead.last_frame) else return
  box = selected_box() else return
  refit(pace.in_frames(box, placing.with_first_frame(box.span, first, desk.ad.frames())))
}

pub fn set_last_frame(number: Int) {
  last = entries.frame(number, playhead.last_frame) else return
  box = selected_box() else return
  refit(pace.in_frames(box, placing.with_last_frame(box.span, last)))
}

pub fn set_size(typed: Str) {
  size = entries.size(typed) else return
  box = selected_box() else return
  refit(pace.at_sizes(box, size, pace.last_size(box)))
}

pub fn set_end_size(typed: Str) {
  size = entries.size(typed) else return
  box = selected_box() else return
  refit(pace.at_sizes(box, box.size, size))
}

pub fn clear_end_size() {
  box = selected_box() else return
  refit(pace.at_sizes(box, box.size, none))
}

pub type PlacePart = left | top | width | height

pub fn set_place(part: PlacePart, number: Int) {
  box = selected_box() else return
  Area { x, y, width, height } = box.area
  (least, most, area) = match part {
    :left => (0, picture_width - width, Area.nearest(number, y, width, height))
    :top => (0, picture_height - height, Area.nearest(x, number, width, height))
    :width => (1, picture_width, Area.nearest(x, y, number, height))
    :height => (1, picture_height, Area.nearest(x, y, width, number))
  }

  if entries.place(number, least, most) is not none { refit(TimedBox { ..box, area }) }
}

// Saves a box's new frames, place or sizes, with an area that fits its words.
fn refit(changed: TimedBox) {
  fitted = typeset.fitted(changed) else return entries.refuse(wont_fit)
  desk.change(work => work.submission.ad.update(fitted))
}

pub fn link_to(headlines: [Size]) {
  claim before Ad.link(_, _, linked) { linked == headlines }

  text = desk.ad.boxes[@selected else return].text_id()
  desk.change(work => work.submission.ad.link(text, headlines))
}

pub fn set_takes_turns(takes_turns: Bool) {
  text = desk.ad.boxes[@selected else return].text_id()
  desk.change(work => work.submission.ad.set_takes_turns(text, takes_turns))
}

pub fn delete() {
  id = @selected_id else return
  desk.change(work => work.submission.ad.remove(id))
  deselect()
}
