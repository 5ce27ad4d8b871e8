// What counts as a word, and as a line.
import unicode

// A word is whatever stands between spaces, so "£19.99" is one and so is a lone dash. Any of
// Unicode's spaces will do, or a line that's pasted with no-break spaces would be a single word.
pub fn words_of(text: Str) -> List<Text> {
  var words = List<Text>(), word = ""
  for character in text.chars {
    if not is_space(character) {
      word.push_char(character)
    } else {
      words.push(replace(edit word, ""))
    }
  }

  words.push(word)
  words.filter(it => it.chars.any(character => is_visible(character)))
}

// The words of each line that was typed, leaving out the lines that have none.
pub fn typed_lines(text: Str) -> List<List<Text>> {
  unicode
    .split_where(text, character => is_line_break(character))
    .map(line => words_of(line))
    .filter(words => not words.is_empty())
}

// Pasted text may have any of Unicode's line breaks. Each is also a space, so the words are the
// same.
fn is_line_break(character: Char) -> Bool {
  character is '\n'..='\r' | '\u{85}' | '\u{2028}' | '\u{2029}'
}

// Pasted text often has direction marks and joiners, which nobody has to read.
fn is_visible(character: Char) -> Bool {
  not unicode.is_default_ignorable(character) and unicode.category(character) != :control
}

// Whether some of a text is in a script that runs its words together, so that they're undercounted.
pub fn has_unspaced_words(text: Str) -> Bool {
  text.chars.any(character => {
    unicode.script(character) is :han | :hiragana | :katakana | :thai | :lao | :khmer | :myanmar
      | :tibetan
  })
}

fn is_space(character: Char) -> Bool {
  character == '\u{200B}' or unicode.trim("{character}").is_empty()
}

expect words_of("  Only £19.99\na\u{A0}month – honest ")
  == ["Only", "£19.99", "a", "month", "–", "honest"]

expect words_of(" \t\u{200B}\u{2003}").is_empty()
