// One thing on screen: a showing of a text, or a picture that may cover text.
import json { Json }
import ./geometry { Area, Span }
import ./office { LetterSize }
import ./wording

pub table Kind | label: Str {
  claim        | "Claim"
  price        | "Price"
  small_print  | "Small print"
  picture      | "Picture"
}

// Claims and prices are the headlines, which small print can qualify.
pub fn Kind.is_headline(self) -> Bool { self is :claim | :price }

pub data TimedBox is Json {
  key id: Size,
  kind: Kind,
  // For a picture this is only a name, and nobody has to read it.
  text: Text,
  span: Span,
  area: Area,
  size: LetterSize,
  // The size that letters end at, if they grow or shrink.
  end_size: LetterSize? = none,
  // How many frames such letters had before a cut. `end_size` is then for a frame that has gone, so
  // a box's frames and sizes are changed through pace.stet.
  uncut_length: Size? = none,
  // The text ids of the headlines that this is a condition of.
  qualifies: List<Size> = [],
  // Whether this is small print that takes turns with other cards.
  takes_turns: Bool = false,
  // The id of the text that this shows, unless that's the box's own id.
  showing_of: Size? = none,
  // Whether the reviewer has put her text's "Read it here" mark on this showing.
  is_chosen: Bool = false,
}

// All the showings of a text have this in common, and it outlasts any one of them.
pub fn TimedBox.text_id(self) -> Size { @showing_of else @id }

// Whether this showing has a better right to the mark than another of the same text. The one that
// was chosen has it, or else the oldest.
pub fn TimedBox.is_marked_before(self, other: TimedBox) -> Bool {
  @text_id() == other.text_id()
    and if @is_chosen == other.is_chosen { @id < other.id } else { @is_chosen }
}

pub fn TimedBox.word_count(self) -> Size {
  if @kind == :picture { 0 } else { wording.words_of(@text).size }
}

// The frames over which its letters go from `size` to `end_size`.
pub fn TimedBox.full_length(self) -> Size { max(@span.length(), @uncut_length else 0) }

// Letters change size at a steady rate. This rounds down, so they're never taken to be large enough
// before they are.
pub fn TimedBox.size_at(self, frame: Size) -> Int {
  require @span.has(frame)
  spec steps = @full_length() - 1
  spec taken = frame - @span.start
  claim if taken == 0 or @end_size is none { result == @size }
  claim if 0 < taken == steps { result == (@end_size else @size) }

  // In between, the true size is `weighted / steps`.
  spec weighted = @size * (steps - taken) + (@end_size else @size) * taken
  claim if steps > 0 { result * steps <= weighted < (result + 1) * steps }

  if frame == @span.start { return @size }
  growth = (@end_size else @size) - @size
  @size + (growth * (frame - @span.start)).floor_div(@full_length() - 1)
}
