// Reads a saved advertisement. Covering is judged by its boxes, and those may have been edited by
// hand or fitted by another version of the page. So each one is fitted to its words again.
import json
import ./ad { has_same_format }
import ./phrases
import ./submission { Submission }
import ./typeset { is_fitted }

// New boxes count on from the highest id, so there has to be room above it.
const highest_id = 1_000_000_000

// `wont_fit` has the name of the first showing that won't fit in the picture.
pub type Refusal = damaged | wont_fit(name: Text)

pub fn read(saved: Str) -> Submission {
  claim if succeeds {
    json.try_decode<Submission>(saved) is some(written)
      and is_refit_of(result, written)
      and every box in result.ad.boxes { is_fitted(box) }
  }

  written = json.try_decode<Submission>(saved) else fail Refusal.damaged
  if written.ad.boxes.any(box => max(box.id, box.text_id()) > highest_id) { fail Refusal.damaged }
  if written.ad.boxes.find_where(box => typeset.fitted(box) is none) is some(at) {
    fail Refusal.wont_fit(phrases.name_of_showing(written.ad, at))
  }

  refitted(written)
}

// Whether each box has been fitted to its words, if it can be, and nothing else has changed.
pub spec fn is_refit_of(opened: Submission, written: Submission) -> Bool {
  opened.title == written.title
    and has_same_format(opened.ad, written.ad)
    and opened.ad.boxes.size == written.ad.boxes.size
    and every at, was in written.ad.boxes { opened.ad.boxes[at] == (typeset.fitted(was) else was) }
}

// A text that won't fit keeps its box, since work that's in the browser can't be refused.
pub fn refitted(written: Submission) -> Submission {
  claim is_refit_of(result, written)

  var ad = copy written.ad
  for at, box in written.ad.boxes {
    invariant every rest in at..written.ad.boxes.size { ad.boxes[rest] == written.ad.boxes[rest] }

    if typeset.fitted(box) is some(fit) { ad.update(fit) }
  }

  Submission { ..written, ad }
}
