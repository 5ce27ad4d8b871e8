// Gives a text new words, in each of its showings or in none.
import ./ad { Ad, has_same_format }
import ./timed_box { TimedBox }
import ./typeset { fitted }

// Saved work may have a text that doesn't fit, and it may take many keys to cut it until it does.
fn can_take(box: TimedBox, wording: Str) -> Bool {
  fitted(TimedBox { ..box, text: wording }) is not none
    or (wording.size < box.text.size and fitted(box) is none)
}

// Each showing is fitted to the new words. It's none if they won't fit one of them.
pub fn reworded(ad: Ad, text: Size, wording: Str) -> Ad? {
  claim (result is none)
    == any box in ad.boxes { box.text_id() == text and not can_take(box, wording) }

  claim if result is some(changed) {
    has_same_format(changed, ad)
      and changed.boxes.size == ad.boxes.size
      and every at, was in ad.boxes {
        now = TimedBox { ..was, text: wording }
        changed.boxes[at] == if was.text_id() == text { fitted(now) else now } else { was }
      }
  }

  if ad.boxes.any(box => box.text_id() == text and not can_take(box, wording)) { return none }
  var changed = copy ad
  changed.reword(text, wording)
  unfitted = copy changed.boxes
  for at, box in unfitted {
    invariant has_same_format(changed, ad) and changed.boxes.size == unfitted.size
    invariant every rest in at..unfitted.size { changed.boxes[rest] == unfitted[rest] }
    invariant every done, was in unfitted[..at] {
      changed.boxes[done] == if was.text_id() == text { fitted(was) else was } else { was }
    }

    if box.text_id() == text and fitted(box) is some(fit) { changed.update(fit) }
  }

  changed
}

// One stay in the wording's field. A box that has made room for a line doesn't go back when it's
// fitted again, so each key fits the boxes that the showings had when the typing began.
pub type Stay { began: Ad? = none }

pub fn Stay.new() -> Stay { Stay {} }

// Gives the text of the box at `at` the words that are now in the field. It's none if they're
// refused.
pub fn Stay.retype(edit self, ad: Ad, at: Size, wording: Str) -> Ad? {
  require at < ad.boxes.size
  spec text = ad.boxes[at].text_id()
  claim @began is some(began)
    and result
      == if reworded(ad, text, wording) is none { none } else { reworded(began, text, wording) }

  // The stay only starts over after some other change, such as an Undo of an earlier move, which
  // going back to `began` would lose.
  claim if old @began is some(began) and reworded(began, text, ad.boxes[at].text) == some(ad) {
    @began == old @began
  } else {
    @began == some(ad)
  }

  box = ad.boxes[at]
  is_going_on = @began is some(earlier) and reworded(earlier, box.text_id(), box.text) == some(ad)
  if not is_going_on { @began = ad }
  _ = try reworded(ad, box.text_id(), wording)
  reworded(try @began, box.text_id(), wording)
}
