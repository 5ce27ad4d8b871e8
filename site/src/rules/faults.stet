// Which texts and links a review finds at fault, and the order in which they're reported.
import ./overload { Overload }
import ./review { Review }
import ./showings { run_of }

pub fn overloads_in_order(review: Review) -> List<Overload> {
  claim is_permutation(result, review.overloads)

  review.overloads.sorted_by(overload => review.stretch_of(overload).start)
}

// An overload's texts, in the order that they appear.
pub fn texts_of(review: Review, overload: Overload) -> List<Size> {
  claim is_permutation(result, overload.texts)

  overload.texts.sorted_by(at => (run_of(review.ad, at).start, at))
}

pub fn short_texts_of(review: Review, overload: Overload) -> List<Size> {
  claim every at in 0..review.ad.boxes.size {
    result.has(at) == (overload.texts.has(at) and review.schedule.shortfall(at) > 0)
  }

  texts_of(review, overload).filter(at => review.schedule.shortfall(at) > 0)
}

// Whether two reviews of the same boxes find fault with the same texts and links.
pub fn have_same_faults(a: Review, b: Review) -> Bool {
  short_texts(a) == short_texts(b) and missed_links(a) == missed_links(b)
}

fn short_texts(review: Review) -> List<Size> {
  review.ad.positions().filter(at => review.schedule.shortfall(at) > 0)
}

fn missed_links(review: Review) -> List<(Size, Size)> {
  review.misses.map(miss => (miss.condition, miss.headline))
}
