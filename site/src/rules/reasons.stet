// Counts the reasons that a text can't be read. Each frame goes by the showing that comes nearest
// to being legible in it.
import ./review { Review }
import ./showings { showings_of }
import ./sight { Sight }

// The number of frames in which each reason applies. One that's covered and too small counts for
// both.
pub data Reasons {
  off_screen: Size,
  blank: Size,
  covered: Size,
  too_small: Size,
  // The places of the boxes that cover it, from back to front.
  covers: List<Size>,
}

// How a text's best showing looks in a frame.
data Look { frame: Size, sight: Sight }

pub fn counted(review: Review, at: Size, frames: [Size]) -> Reasons {
  places = showings_of(review.ad, at)
  looks = frames.map(frame => Look { frame, sight: sight.best_of(review.sights, places, frame) })
  covered = looks.filter(look => look.sight.is_covered())
  Reasons {
    off_screen: looks.count(look => look.sight == :off_screen),
    blank: looks.count(look => look.sight == :wordless),
    covered: covered.size,
    too_small: looks.count(look => look.sight.is_too_small()),
    covers: covers_of(review, places, covered),
  }
}

// What covers each of these showings, in the frames where it has its text's look.
fn covers_of(review: Review, places: [Size], looks: [Look]) -> List<Size> {
  if looks.is_empty() { return [] }
  (boxes, areas) = (review.ad.boxes, sight.areas_of(review.ad))
  covers = places.flat_map(showing => {
    sight.boxes_over(areas, showing).filter(cover => {
      looks.any(look => {
        review.sights[showing][look.frame] == look.sight and boxes[cover].span.has(look.frame)
      })
    })
  })

  Set.of(covers).keys().sorted()
}
