// The words that the judges accept.
import unicode
import ./grid { Square, capital, spell }

// Each word is spelled as it would be in a grid.
pub type WordList { pub readonly spellings: Set<Text> }

// Reads a word or a phrase from each line.
pub fn WordList.parse(text: Str) -> WordList {
  // No line's word is lost, and no other word is added.
  claim every line in lines_of(text) {
    if spelling_on(line) is some(spelling) { result.spellings.has(spelling) }
  }

  claim every spelling in result.spellings {
    any line in lines_of(text) { spelling_on(line) == spelling }
  }

  var spellings = Set<Text>()
  for line in lines_of(text) {
    if spelling_on(line) is some(spelling) { spellings.add(spelling) }
  }

  WordList { spellings }
}

// Every line break of Unicode's counts. Otherwise the words around one would be read as a phrase.
fn lines_of(text: Str) -> List<Str> {
  unicode.split_where(text, char => char is '\n'..='\r' | '\u{85}' | '\u{2028}' | '\u{2029}')
}

// A line that begins with # is a comment, and what follows a semicolon or a tab is a score, as in
// constructors' lists.
fn spelling_on(untrimmed: Str) -> Text? {
  line = unicode.trim_where(untrimmed, is_invisible)
  if line.starts_with("#") { return none }
  spelling = grid_spelling(line.cut(';').0.cut('\t').0)
  if spelling.is_empty() { none } else { spelling }
}

// A character that no square can hold is kept, such as ₂ or an accent that's still apart from its
// letter, since dropping it would list another word.
fn grid_spelling(phrase: Str) -> Text {
  var spelling = ""
  for char in unicode.nfc(phrase).chars {
    if not is_ignored(char) { spelling.push_char(capital(char) else char) }
  }

  spelling
}

// What a bad conversion leaves in place of a letter.
const replacement_character = '\u{fffd}'

fn is_ignored(char: Char) -> Bool {
  is_invisible(char) or (unicode.is_punctuation_or_symbol(char) and char != replacement_character)
}

fn is_invisible(char: Char) -> Bool {
  char.is_space() or unicode.category(char) is :control | :format
}

pub fn WordList.has(self, word: [Square]) -> Bool {
  claim result == is_in_list(self, word)
  claim if word.has(:blank) { not result }

  if word.any(square => square is not :letter(_)) { return false }
  written = spell(word)

  // No other text has the same characters.
  prove every spelling in @spellings {
    if spells(spelling, word) { spelling == written }
  } by {
    utf8_back(spelling, written)
  }

  @spellings.has(written)
}

// **A word is in the list when one of the list's words has just its letters.**
pub spec fn is_in_list(words: WordList, word: [Square]) -> Bool {
  any spelling in words.spellings { spells(spelling, word) }
}

spec fn spells(spelling: Str, word: [Square]) -> Bool {
  letters = spelling.char_list()
  word.size == letters.size and every at, letter in letters { word[at] == :letter(letter) }
}
