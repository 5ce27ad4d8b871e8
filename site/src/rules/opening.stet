// Reads a saved advertisement from a file.
import json
import ./ad { Ad, has_same_format }
import ./examples { Submission }
import ./typeset { is_fit_of }

// New boxes count on from the highest id, so there has to be room above it.
const highest_id = 1_000_000_000

// The file may have been edited by hand, and covering is judged by its boxes. So each one is fitted
// to its words again, and nothing else changes.
pub fn read(saved: Str) -> Submission? {
  claim if result is some(opened) {
    json.try_decode<Submission>(saved) is some(written)
      and opened.title == written.title
      and is_refitted(opened.ad, written.ad)
  }

  Submission { title, ad } = try json.try_decode<Submission>(saved)
  if ad.boxes.any(box => box.id > highest_id) { return none }
  Submission { title, ad: try refitted(ad) }
}

// Whether each box has been fitted to its words, if it can be, and nothing else has changed.
pub spec fn is_refit_of(opened: Submission, written: Submission) -> Bool {
  opened.title == written.title
    and has_same_format(opened.ad, written.ad)
    and opened.ad.boxes.size == written.ad.boxes.size
    and every at, was in written.ad.boxes { opened.ad.boxes[at] == (typeset.fitted(was) else was) }
}

spec fn is_refitted(opened: Ad, written: Ad) -> Bool {
  has_same_format(opened, written)
    and opened.boxes.size == written.boxes.size
    and every at, box in opened.boxes { is_fit_of(box, written.boxes[at]) }
}

fn refitted(written: Ad) -> Ad? {
  claim if result is some(opened) { is_refitted(opened, written) }

  var opened = copy written
  for at, box in written.boxes {
    invariant every rest in at..written.boxes.size { opened.boxes[rest] == written.boxes[rest] }

    opened.update(try typeset.fitted(box))
  }

  opened
}
