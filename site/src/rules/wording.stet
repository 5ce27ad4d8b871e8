// What counts as a word.
import unicode

// A word is whatever stands between spaces, so "£19.99" is one and so is a lone dash. Any of
// Unicode's spaces will do, or a line that's pasted with no-break spaces would be a single word.
pub fn words_of(text: Str) -> List<Text> {
  var words = List<Text>(), word = ""
  for character in text.chars {
    if not is_space(character) {
      word.push_char(character)
    } else if not word.is_empty() {
      words.push(replace(edit word, ""))
    }
  }

  if not word.is_empty() { words.push(word) }
  words
}

fn is_space(character: Char) -> Bool {
  character == '\u{200B}' or unicode.trim("{character}").is_empty()
}

expect words_of("  Only £19.99\na\u{A0}month – honest ")
  == ["Only", "£19.99", "a", "month", "–", "honest"]

expect words_of(" \t\u{200B}\u{2003}").is_empty()
