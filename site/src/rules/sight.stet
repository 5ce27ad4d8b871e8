// Whether a box can be read in a frame. A box is known by its place in the advertisement's list.
import ./ad { Ad }
import ./geometry { Area }
import ./office { Office }
import ./showings { is_same_text }
import ./timed_box { Kind, TimedBox }
import ./typeset { area_taken }

// These go from the furthest from being read to the nearest.
pub type Sight = off_screen | wordless | covered_and_too_small | covered | too_small | legible

pub fn Sight.is_covered(self) -> Bool { self is :covered | :covered_and_too_small }

pub fn Sight.is_too_small(self) -> Bool { self is :too_small | :covered_and_too_small }

pub fn least_size(office: Office, kind: Kind) -> Int {
  claim if kind is :claim | :price { result == office.least_headline_size }
  claim if kind == :small_print { result == office.least_small_print_size }

  if kind.is_headline() { office.least_headline_size } else { office.least_small_print_size }
}

// Whether the office's share of a font size is at least its least size.
spec fn is_large_enough(office: Office, kind: Kind, font_size: Int) -> Bool {
  percent = match office.measure {
    :font_size => 100
    :capitals => 70
    :small_x => 50
  }

  font_size * percent >= least_size(office, kind) * 100
}

// The smallest whole font size that's large enough. It may be more than a box can have.
pub fn least_font_size(office: Office, kind: Kind) -> Int {
  claim every size: Int { (size >= result) == is_large_enough(office, kind, size) }

  (least_size(office, kind) * 100).ceil_div(office.measure.percent)
}

// The rule itself. A showing is legible while it's on screen and large enough, and no box in front
// of it touches any part of it.
pub spec fn is_legible(ad: Ad, office: Office, at: Size, frame: Size) -> Bool {
  box = ad.boxes[at]
  box.span.has(frame)
    and box.word_count() > 0
    and is_large_enough(office, box.kind, box.size_at(frame))
    and every front in at + 1..ad.boxes.size {
      not (ad.boxes[front].span.has(frame)
        and area_taken(ad.boxes[front]).overlaps(area_taken(box)))
    }
}

// A text is legible when any of its showings is.
pub spec fn is_text_legible(ad: Ad, office: Office, at: Size, frame: Size) -> Bool {
  opaque

  any showing in 0..ad.boxes.size {
    is_same_text(ad, showing, at) and is_legible(ad, office, showing, frame)
  }
}

// Why a box can't be read in a frame, as the page gives it.
pub spec fn sight_at(ad: Ad, office: Office, at: Size, frame: Size) -> Sight {
  box = ad.boxes[at]
  if is_legible(ad, office, at, frame) { return :legible }
  if not box.span.has(frame) { return :off_screen }
  if box.word_count() == 0 { return :wordless }
  is_covered = any front in ad.boxes[at + 1..] {
    front.span.has(frame) and area_taken(front).overlaps(area_taken(box))
  }

  if not is_covered { return :too_small }
  if is_large_enough(office, box.kind, box.size_at(frame)) {
    :covered
  } else {
    :covered_and_too_small
  }
}

// Each of these may take typesetting a text, so they're worked out once and not for each pair.
pub fn areas_of(ad: Ad) -> List<Area> {
  claim are_areas_of(ad, result)

  ad.boxes.map(box => area_taken(box))
}

spec fn are_areas_of(ad: Ad, areas: [Area]) -> Bool {
  areas.size == ad.boxes.size and every at, box in ad.boxes { areas[at] == area_taken(box) }
}

// The places of the boxes that cover this one whenever both are on screen.
pub fn boxes_over(areas: [Area], at: Size) -> List<Size> {
  require at < areas.size
  claim every front: Size {
    result.has(front) == (at < front < areas.size and areas[front].overlaps(areas[at]))
  }

  var over = List<Size>()
  for front in at + 1..areas.size {
    if areas[front].overlaps(areas[at]) { over.push(front) }
  }

  over
}

// How a box looks in each frame of the advertisement.
pub fn sights_of(ad: Ad, office: Office, areas: [Area], at: Size) -> List<Sight> {
  require at < ad.boxes.size
  proved require are_areas_of(ad, areas)
  claim result.size == ad.frames()
  claim every frame, sight in result { (sight == :legible) == is_legible(ad, office, at, frame) }
  claim every frame, sight in result { sight == sight_at(ad, office, at, frame) }

  // The harm would be to blame a cover alone, so that the advertiser moves it and fails again.
  claim every frame, sight in result {
    if sight == :covered {
      is_large_enough(office, ad.boxes[at].kind, ad.boxes[at].size_at(frame))
    }
  }

  box = ad.boxes[at]
  (covers, words) = (boxes_over(areas, at), box.word_count())
  least = least_font_size(office, box.kind)
  List<Sight>.filled_by(ad.frames(), frame => {
    if not box.span.has(frame) { return :off_screen }
    if words == 0 { return :wordless }
    is_small = box.size_at(frame) < least
    if covers.any(cover => ad.boxes[cover].span.has(frame)) {
      return if is_small { :covered_and_too_small } else { :covered }
    }

    if is_small { :too_small } else { :legible }
  })
}

// Whether `sights` has how each box looks in each frame.
pub spec fn are_sights_of(ad: Ad, office: Office, sights: [List<Sight>]) -> Bool {
  sights.size == ad.boxes.size and every at, seen in sights {
    seen.size == ad.frames()
      and every frame, sight in seen { sight == sight_at(ad, office, at, frame) }
  }
}

// How the best of these showings looks in a frame.
pub fn best_of(sights: [List<Sight>], places: [Size], frame: Size) -> Sight {
  var best = Sight.off_screen
  for at in places {
    if Int(sights[at][frame]) > Int(best) { best = sights[at][frame] }
  }

  best
}

// Whether a text is legible, for each frame of the advertisement.
pub fn legibility_of(ad: Ad, office: Office, sights: [List<Sight>], at: Size) -> List<Bool> {
  proved require are_sights_of(ad, office, sights) and at < ad.boxes.size
  claim result.size == ad.frames()
  claim every frame, it in result { it == is_text_legible(ad, office, at, frame) }

  places = showings.showings_of(ad, at)
  var legible = List.filled(ad.frames(), false)
  shown = showings.frames_on_screen(ad, at)
  for done, frame in shown {
    invariant legible.size == ad.frames()
    invariant every other, it in legible {
      it == (shown[..done].has(other) and is_text_legible(ad, office, at, other))
    }

    prove every it in places {
      (sights[it][frame] == :legible) == is_legible(ad, office, it, frame)
    }

    legible[frame] = places.any(it => sights[it][frame] == :legible)
    prove legible[frame] == is_text_legible(ad, office, at, frame)
  }

  prove every frame in 0..ad.frames() {
    if is_text_legible(ad, office, at, frame) { showings.is_on_screen(ad, at, frame) }
  }

  legible
}

pub proof fn a_legible_text_is_seen(
  ad: Ad,
  office: Office,
  sights: [List<Sight>],
  places: [Size],
  text: Size,
  frame: Size,
) {
  require are_sights_of(ad, office, sights), frame < ad.frames()
  require every at: Size { places.has(at) == is_same_text(ad, at, text) }
  claim every at in places {
    (sights[at][frame] == :legible) == is_legible(ad, office, at, frame)
  }

  claim is_text_legible(ad, office, text, frame)
    == any at in places { sights[at][frame] == :legible }

  prove every at in places {
    (sights[at][frame] == :legible) == is_legible(ad, office, at, frame)
  }
}
