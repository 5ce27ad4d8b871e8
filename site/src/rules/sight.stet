// Whether a box can be read in a frame. A box is known by its place in the advertisement's list.
import ./ad { Ad }
import ./office { Office }
import ./timed_box { Kind, TimedBox }

pub type Sight = off_screen | wordless | covered | too_small | legible

pub fn least_size(office: Office, kind: Kind) -> Int {
  claim if kind is :claim | :price { result == office.least_headline_size }
  claim if kind == :small_print { result == office.least_small_print_size }

  if kind.is_headline() { office.least_headline_size } else { office.least_small_print_size }
}

// The rule itself. A text is legible while it's on screen and large enough, and no box in front of
// it touches any part of it.
pub spec fn is_legible(ad: Ad, office: Office, at: Size, frame: Size) -> Bool {
  box = ad.boxes[at]
  box.span.has(frame)
    and box.word_count() > 0
    and box.size_at(frame) >= least_size(office, box.kind)
    and every front in at + 1..ad.boxes.size {
      not (ad.boxes[front].span.has(frame) and ad.boxes[front].area.overlaps(box.area))
    }
}

// The first reason that a box can't be read in a frame, which is the one that the page gives.
pub spec fn sight_at(ad: Ad, office: Office, at: Size, frame: Size) -> Sight {
  box = ad.boxes[at]
  if is_legible(ad, office, at, frame) { return :legible }
  if not box.span.has(frame) { return :off_screen }
  if box.word_count() == 0 { return :wordless }
  is_covered = any front in ad.boxes[at + 1..] {
    front.span.has(frame) and front.area.overlaps(box.area)
  }

  if is_covered { :covered } else { :too_small }
}

// The boxes that cover this one whenever both are on screen.
pub fn boxes_over(ad: Ad, at: Size) -> List<TimedBox> {
  ad.boxes[at + 1..].filter(front => front.area.overlaps(ad.boxes[at].area))
}

// How a box looks in each frame of the advertisement.
pub fn sights_of(ad: Ad, office: Office, at: Size) -> List<Sight> {
  require at < ad.boxes.size
  claim result.size == ad.frames()
  claim every frame, sight in result { (sight == :legible) == is_legible(ad, office, at, frame) }
  claim every frame, sight in result { sight == sight_at(ad, office, at, frame) }

  box = ad.boxes[at]
  (covers, words) = (boxes_over(ad, at), box.word_count())
  List<Sight>.filled_by(ad.frames(), frame => {
    if not box.span.has(frame) { return :off_screen }
    if words == 0 { return :wordless }
    if covers.any(cover => cover.span.has(frame)) { return :covered }
    if box.size_at(frame) < least_size(office, box.kind) { :too_small } else { :legible }
  })
}
