// One reader's attention, shared out a frame at a time. A text is known by its place in `demands`.

// What one text asks of the reader. `legible` has an entry for each frame of the advertisement.
pub data Demand { needed: Size, legible: List<Bool>, is_small_print: Bool = false }

pub fn Demand.is_legible(self, frame: Size) -> Bool { frame < @legible.size and @legible[frame] }

// Whether `attention` is something that a reader could do. It names at most one text for each
// frame, so all that's left to ask is that the text is legible then.
pub spec fn is_possible(demands: [Demand], attention: [Size?]) -> Bool {
  every frame, held in attention {
    if held is some(text) { text < demands.size and demands[text].is_legible(frame) }
  }
}

// How many frames `attention` spends on a text.
pub spec fn spent_on(attention: [Size?], text: Size) -> Int {
  attention.count(held => held == some(text))
}

pub type Schedule {
  pub readonly demands: List<Demand>,
  // The text that's being read in each frame, if any.
  pub readonly attention: List<Size?>,
  // The number of frames that each text gets.
  pub readonly given: List<Size>,
}
  claim is_possible(@demands, @attention)
  claim @given.size == @demands.size
  claim every text, frames in @given {
    frames == spent_on(@attention, text) and frames <= @demands[text].needed
  }

pub spec fn has_no_repeats(items: [Size]) -> Bool {
  every later in 0..items.size {
    every earlier in 0..later { items[earlier] != items[later] }
  }
}

spec fn one_if(is_true: Bool) -> Int {
  if is_true { 1 } else { 0 }
}

// A reader who reads nothing.
pub fn Schedule.new(take demands: List<Demand>, frames: Size) -> Schedule {
  claim result.demands == demands and result.attention.size == frames
  claim (every held in result.attention { held is none })
    and every share in result.given { share == 0 }

  given = List<Size>.filled(demands.size, 0)
  Schedule { demands, attention: List<Size?>.filled(frames, none), given }
}

// Whether two lists have the same texts, and none needs more in the first.
pub spec fn asks_no_more(smaller: [Demand], demands: [Demand]) -> Bool {
  smaller.size == demands.size and every text, demand in smaller {
    demand.legible == demands[text].legible and demand.needed <= demands[text].needed
  }
}

// A reader who reads just what `other` does, of texts that may need more.
pub fn Schedule.following(take demands: List<Demand>, take other: Schedule) -> Schedule {
  proved require asks_no_more(other.demands, demands)
  claim result.demands == demands
  claim result.attention == other.attention and result.given == other.given

  Schedule { ..other, demands }
}

// How many more frames a text needs than it gets.
pub fn Schedule.shortfall(self, text: Size) -> Size { @demands[text].needed - @given[text] }

// Turns the reader to `text` for one frame, and away from whatever had that frame.
pub fn Schedule.give(edit self, frame: Size, text: Size) {
  require @demands[text].is_legible(frame) and @shortfall(text) > 0
  claim @demands == old @demands
  claim @attention == (old @attention).with_item_at(frame, some(text))
  claim every other, had in old @given {
    @given[other] == had + one_if(other == text) - one_if(some(other) == old @attention[frame])
  }

  if @attention[frame] is some(loser) { @given[loser] -= 1 }
  @attention[frame] = text
  @given[text] += 1
}
