type Gap = space | tab | line_break | no_break | thin | zero_width | ideographic
type Token = plain | dash | price | hyphenated | accented | emoji

table spelling_of_gap(gap: Gap) -> Str {
  :space       => " "
  :tab         => "\t"
  :line_break  => "\r\n"
  :no_break    => "\u{A0}"
  :thin        => "\u{202F}"
  :zero_width  => "\u{200B}"
  :ideographic => "\u{3000}"
}

table spelling_of(token: Token) -> Str {
  :plain      => "a"
  :dash       => "–"
  :price      => "£1,999.99"
  :hyphenated => "24-month/set-up"
  :accented   => "voilà"
  :emoji      => "👩‍🚀"
}

// Every proof about the time that a text needs starts from this count.
test "the words are whatever was put between the spaces" (
  opening: List<Gap>,
  pieces: List<(Token, Gap, List<Gap>)>,
  ending: Token?,
) {
  var text = opening.map(gap => Text(spelling_of_gap(gap))).join(""), words = List<Text>()
  for (token, gap, more_gaps) in pieces {
    words.push(spelling_of(token))
    text += spelling_of(token) + spelling_of_gap(gap)
    for more in more_gaps { text += spelling_of_gap(more) }
  }

  if ending is some(token) {
    words.push(spelling_of(token))
    text += spelling_of(token)
  }

  expect words_of(text) == words
  expect typed_lines(text).flat_map(line => line) == words
}

test "a long text has all its words counted" {
  expect words_of("terms apply ".repeat(500)).size == 1000
}

test "a character that can't be seen is no word, and doesn't split one" {
  for code in 0..0xF_0000 {
    unseen = Char.of(code) else continue
    is_unseen = unicode.is_default_ignorable(unseen) or unicode.category(unseen) == :control
    if not is_unseen or is_space(unseen) { continue }
    expect words_of("{unseen} set{unseen}up {unseen}{unseen} fee {unseen}")
      == ["set{unseen}up", "fee"]
  }
}
