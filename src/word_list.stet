// The words that the judges accept.
import unicode
import ./grid { Square, capital, spell }

// Each word is spelled as it would be in a grid.
pub type WordList { pub readonly spellings: Set<Text> }

// A lone CR ends a line too, or a list that has those would be read as one long phrase.
const line_ends = ascii_set("\r\n")

// Reads a word or a phrase from each line. A line that begins with # is a comment, and what follows
// a semicolon or a tab is a score, as in constructors' lists.
pub fn WordList.parse(text: Str) -> WordList {
  var spellings = Set<Text>()
  for untrimmed in text.split_in(line_ends) {
    line = untrimmed.trim()
    if line.starts_with("#") { continue }
    spelling = grid_spelling(line.cut(';').0.cut('\t').0)
    if not spelling.is_empty() { spellings.add(spelling) }
  }

  WordList { spellings }
}

fn grid_spelling(phrase: Str) -> Text {
  var spelling = ""
  for char in unicode.nfc(phrase).chars {
    if spelled_as(char) is some(kept) { spelling.push_char(kept) }
  }

  spelling
}

// Returns none for a space or punctuation. An accent that's still apart from its letter is kept,
// though no square can hold it, since dropping it would list another word.
fn spelled_as(char: Char) -> Char? {
  is_accent = unicode.category(char) is :nonspacing_mark | :spacing_mark | :enclosing_mark
  if is_accent { char } else { capital(char) }
}

pub fn WordList.has(self, word: [Square]) -> Bool {
  claim if word.has(:blank) { not result }

  not word.has(:blank) and @spellings.has(spell(word))
}
