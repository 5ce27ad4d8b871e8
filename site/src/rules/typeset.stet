// Breaks a text into lines and makes its box hold them. The page draws these same lines, so the
// area that's checked for covering is the one that the reviewer sees.
import unicode
import ./geometry { Area, picture_height, picture_width }
import ./timed_box { TimedBox }
import ./wording

// Lengths here are in hundredths of the letter size.
pub const line_height = 125
const padding = 20
const space_width = 28

// These are a little wider than Arial's bold letters, so that a line never spills out of its box.
fn letter_width(letter: Char) -> Int {
  match letter {
    'i' | 'j' | 'l' | 'I' | '.' | ',' | '\'' => 28
    'f' | 'r' | 't' | '-' | '*' | '!' | ':' | ';' | '(' | ')' | '/' => 39
    'm' | 'w' | 'M' | 'W' | '%' | '@' | '—' | '…' => 100
    'A'..='Z' | '&' => 78
    'a' | 'c' | 'e' | 's' | 'v' | 'x' | 'y' | '0'..='9' => 56
    '!'..='~' => 64
    '\u{FE0F}' => 64  // This turns the symbol before it into an emoji, which is twice as wide.
    else => other_letter_width(letter)
  }
}

// The letters and signs that are wider than others of their kind.
const wide_letters: List<(Int, Text)> = [
  (175, "‱⅒Ⅷ⋘⋙⌦⌨⌫⎲⎳⟝⟞⟵⟶⟷⟸⟹⟺⟻⟼⟽⟾⟿⨌⬳"),
  (128, "₯℻Ⅻⅷↀↂ⌤⌥⌧⎇⏭⏮⏯⏱⏲⏸⏹⏺Ⓜ☎☏☝⚤⛈⛏⛑⛓⛩⛰⛱⛴⛷⛸⛹✌✍⟚⟛⟴سشصض"),
  (112, "ÆŒœŴ™‰―←→↔№ШЩЫЮЉЊљ₧₨℀℁℃℆℠℡ℳⅦ∭∰≪≫⌢⌣◯☍☹☺☻⚣⧏⧐⨉⬤ლ"),
  (100, "₠₥₩⁂⁓ախպտփ"),
  (93, "æ¼½¾⅛⅜⅝⅞℅ΈΉΌΎΏΜΦΨΩωώЂЋЖМФЪфшщыюњƠỚỜỞỠỢƯỨỪỬỮỰԹԽԾՊՓֆևდთრფ※‿⁀⁇⁐⁔⁕⁘⁙⁛⁜"),
  (79, "©®ďŉŵπσφψжмъգդթժռოტღ‥⁈⁉⁗₪₴"),
]

fn other_letter_width(letter: Char) -> Int {
  for (width, letters) in wide_letters {
    if letters.chars.has(letter) { return width }
  }

  columns = unicode.char_width(letter)
  if columns != 1 { return 64 * columns }
  match letter {
    '\u{2100}'..='\u{2BFF}' => 100  // Arrows, shapes, stars, ticks and other signs.
    '\u{5D0}'..='\u{5EA}' => 71     // Hebrew.
    else => if unicode.is_upper(letter) { 79 } else { 64 }
  }
}

fn word_width(word: Str) -> Int {
  claim 0 <= result <= 175 * word.size

  var width = 0
  for letter in word.chars { width += letter_width(letter) }
  width
}

fn largest_size(box: TimedBox) -> Int { max(box.size, box.end_size else box.size) }

// `number` counts from 0 through the whole text.
pub data Word { key number: Size, text: Text }

// The lines are the same in every frame, even if the letters change size.
pub fn lines_of(box: TimedBox) -> List<List<Word>> {
  wrapped(box.text, box.area.width * 100 / largest_size(box) - 2 * padding)
}

fn wrapped(whole: Str, room: Int) -> List<List<Word>> {
  words = wording.typed_lines(whole)
    .flat_map(typed => List.filled_by(typed.size, place => (typed[place], place == 0)))

  var lines = List<List<Word>>(), used = 0
  for number, (text, starts_line) in words {
    used += space_width + word_width(text)
    if lines.is_empty() or starts_line or used > room {
      lines.push([])
      used = word_width(text)
    }

    lines[lines.size - 1].push(Word { number, text })
  }

  lines
}

// Whether a text's box is tall enough for the lines that are drawn in it, at their largest, and has
// no room for another. A blank text has one line, and a picture can be any size.
pub spec fn is_fitted(box: TimedBox) -> Bool {
  (lines, size) = (max(1, lines_of(box).size), max(box.size, box.end_size else 0))
  box.kind == :picture
    or lines * line_height * size <= box.area.height * 100 < (lines + 1) * line_height * size + 100
}

// A box moves only as far as it must to stay in the picture, so fitting doesn't slip it out from
// under a cover.
pub spec fn is_fit_of(fit: TimedBox, box: TimedBox) -> Bool {
  is_fitted(fit)
    and fit == TimedBox { ..box, area: fit.area }
    and fit.area.width >= box.area.width
    and fit.area.x == min(box.area.x, picture_width - fit.area.width)
    and fit.area.y == min(box.area.y, picture_height - fit.area.height)
    and (box.kind != :picture or fit == box)
}

// The box with an area that holds its words, or none if they're too much for the whole picture.
pub fn fitted(box: TimedBox) -> TimedBox? {
  claim if result is some(fit) { is_fit_of(fit, box) } else { box.kind != :picture }

  if box.kind == :picture { return box }
  width = width_needed(box)
  if width > picture_width { return none }
  if fitted_to_width(box, width) is some(fit) { fit } else { fitted_to_width(box, picture_width) }
}

fn fitted_to_width(box: TimedBox, width: Int) -> TimedBox? {
  height = height_needed(TimedBox { ..box, area: Area.nearest(box.area.x, box.area.y, width, 1) })
  if height > picture_height { return none }
  TimedBox { ..box, area: Area.nearest(box.area.x, box.area.y, width, height) }
}

// Where a box covers others, and can be covered. That's its own area, unless it's a text that can't
// be fitted. Its lines are drawn about the middle of its area, and spill out.
pub fn area_taken(box: TimedBox) -> Area {
  claim never panics
  claim every x: Int {
    every y: Int {
      if box.area.has_pixel(x, y) { result.has_pixel(x, y) }
    }
  }

  claim if fitted(box) is not none { result == box.area }

  if fitted(box) is not none { return box.area }
  Area { x, y, width, height } = box.area
  across = (width_needed(box) - width).ceil_div(2)
  down = max(0, height_needed(box) - height).ceil_div(2)
  (left, right) = (max(0, x - across), min(x + width + across, picture_width))
  (top, bottom) = (max(0, y - down), min(y + height + down, picture_height))
  Area { x: left, y: top, width: right - left, height: bottom - top }
}

fn width_needed(box: TimedBox) -> Int {
  widest_word = wording.words_of(box.text).map(word => word_width(word)).max() else 0
  max(box.area.width, pixels(box, widest_word + 2 * padding))
}

fn height_needed(box: TimedBox) -> Int {
  pixels(box, max(1, lines_of(box).size) * line_height + padding)
}

// The whole hundreds are scaled apart from the rest, so that no word is long enough to overflow.
fn pixels(box: TimedBox, length: Int) -> Int {
  claim (result - 1) * 100 < length * largest_size(box) <= result * 100

  size = largest_size(box)
  length / 100 * size + (length % 100 * size).ceil_div(100)
}
