// Gives a text new words, in each of its showings or in none.
import ./ad { Ad, has_same_format }
import ./timed_box { TimedBox }
import ./typeset { fitted }

// Saved work may have a text that doesn't fit, and it may take many keys to cut it until it does.
fn can_take(box: TimedBox, wording: Str) -> Bool {
  fitted(TimedBox { ..box, text: wording }) is not none
    or (wording.size < box.text.size and fitted(box) is none)
}

// Each showing is fitted to the new words. It's none if they won't fit one of them.
pub fn reworded(ad: Ad, text: Size, wording: Str) -> Ad? {
  claim (result is none)
    == any box in ad.boxes { box.text_id() == text and not can_take(box, wording) }

  claim if result is some(changed) {
    has_same_format(changed, ad)
      and changed.boxes.size == ad.boxes.size
      and every at, was in ad.boxes {
        now = TimedBox { ..was, text: wording }
        changed.boxes[at] == if was.text_id() == text { fitted(now) else now } else { was }
      }
  }

  if ad.boxes.any(box => box.text_id() == text and not can_take(box, wording)) { return none }
  var changed = copy ad
  changed.reword(text, wording)
  unfitted = copy changed.boxes
  for at, box in unfitted {
    invariant has_same_format(changed, ad) and changed.boxes.size == unfitted.size
    invariant every rest in at..unfitted.size { changed.boxes[rest] == unfitted[rest] }
    invariant every done, was in unfitted[..at] {
      changed.boxes[done] == if was.text_id() == text { fitted(was) else was } else { was }
    }

    if box.text_id() == text and fitted(box) is some(fit) { changed.update(fit) }
  }

  changed
}
