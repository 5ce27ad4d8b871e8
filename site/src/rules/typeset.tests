import ./ad { strip }
import ./office { LetterSize }

fn narrow(text: Str, width: Size) -> TimedBox {
  TimedBox {
    ..strip(:claim, text, 0, 1),
    size: 100,
    area: Area { x: 0, y: 1000, width, height: 1 },
  }
}

test "a text wraps to its box, which grows upward at the foot of the picture" {
  box = fitted(narrow("ace ace ace", 404)) else panic("it fits")
  expect lines_of(box).map(line => line.map(word => word.number)) == [[0, 1], [2]]
  expect box.area == Area { x: 0, y: 810, width: 404, height: 270 }
}

test "a box is as wide as its longest word at its largest size" {
  expect fitted(TimedBox { ..narrow("ace", 10), end_size: 200 })?.area.width == 416
}

test "a text that's too tall takes the whole width, and is refused if that's no help" {
  expect fitted(narrow("ace ".repeat(9), 10))?.area.width == 1920
  expect fitted(narrow("ace ".repeat(99), 10)) is none
  expect fitted(narrow("ace".repeat(12), 10)) is none
}

test "fitting a box twice changes nothing more" (text: Text, width: u8) {
  once = fitted(narrow(text, Size(width) * 7 + 1)) else return
  expect fitted(once) == once
}

type Letters = Int where 1 <= it <= 12

// An m is as wide as its size, and a space is 0.28 of that.
test "a fitted box has every word in order, and is wider than each line" (
  lengths: List<Letters>,
  width: u8,
  size: LetterSize,
) {
  words = lengths.map(letters => "m".repeat(letters))
  box = fitted(TimedBox { ..narrow(words.join(" "), Size(width) * 7 + 1), size }) else return
  lines = lines_of(box)
  expect lines.flat_map(line => line.map(word => word.text)) == words
  for line in lines {
    expect (line.sum(word => word.text.size * 100 + 28) - 28) * size <= box.area.width * 100
  }
}

type Break =
  | feed
  | return_and_feed
  | carriage_return
  | vertical_tab
  | page
  | next
  | line
  | paragraph

table spelling_of(line_break: Break) -> Str {
  :feed            => "\n"
  :return_and_feed => "\r\n"
  :carriage_return => "\r"
  :vertical_tab    => "\u{B}"
  :page            => "\u{C}"
  :next            => "\u{85}"
  :line            => "\u{2028}"
  :paragraph       => "\u{2029}"
}

// Each line also has a space and an invisible mark, which is all that a wordless one has.
test "each typed line is drawn as it would be alone, and a wordless one takes no room" (
  typed: List<(List<Letters>, Break)>,
  width: u8,
) {
  box = TimedBox { ..narrow("", Size(width) * 7 + 1), size: 20 }
  var text = "", expected = List<List<Text>>()
  for (lengths, line_break) in typed {
    line = lengths.map(letters => "m".repeat(letters)).join(" ") + " \u{200E}"
    text += line + spelling_of(line_break)
    expected += lines_of(TimedBox { ..box, text: line }).map(it => it.map(word => word.text))
  }

  lines = lines_of(TimedBox { ..box, text })
  expect lines.map(line => line.map(word => word.text)) == expected
  expect lines.all(line => not line.is_empty())
  expect lines.flat_map(line => line.map(word => word.number))
    == List<Size>.filled_by(typed.sum(it => it.0.size), number => number)
}

test "a length that would overflow if it were multiplied first is still measured exactly" {
  box = TimedBox { ..narrow("", 10), size: 399 }
  expect pixels(box, 40_000_000_000_000_001) == 159_600_000_000_000_004
}
