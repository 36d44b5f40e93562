// The word list, which decides what counts as a word.
import unicode
import ./grid { Square, capital, spell }
import ./problem { Problem }

// Each word is spelled as it would be in a grid.
pub type WordList { pub readonly spellings: Set<Text> }

// Reads a word or a phrase from each line. Fails if the list seems to be in another format, since
// it would then seem that no answer deserves a hearing.
pub fn WordList.parse(text: Str) -> WordList {
  // **A list is refused exactly when more than half of the lines that give a word are doubtful.**
  claim fails == (2 * lines_of(text).count(gives_doubtful_word) > lines_of(text).count(gives_word))

  // The message's advice works: a list with a semicolon after each word isn't refused.
  claim if lines_of(text).all(line => not gives_word(line) or trim_invisible(line).has(';')) {
    succeeds
  }

  // No line's word is lost, and no other word is added.
  claim if succeeds {
    every line in lines_of(text) {
      if spelling_on(line) is some(spelling) { result.spellings.has(spelling) }
    }
  }

  claim if succeeds {
    every spelling in result.spellings {
      any line in lines_of(text) { spelling_on(line) == spelling }
    }
  }

  var spellings = Set<Text>(), counted = 0, doubtful = 0
  for line in lines_of(text) {
    spelling = spelling_on(line) else continue
    spellings.add(spelling)
    counted += 1
    if is_doubtful(line) { doubtful += 1 }
  }

  if 2 * doubtful > counted { fail wrong_format(text, doubtful, counted) }
  WordList { spellings }
}

fn lines_of(text: Str) -> List<Str> { unicode.split_where(text, is_line_break) }

pub fn first_line(text: Str) -> Str {
  trim_invisible(unicode.split_prefix_where(text, char => not is_line_break(char)).0)
}

// Every line break of Unicode's counts. Otherwise the words around one would be read as a phrase.
fn is_line_break(char: Char) -> Bool { char is '\n'..='\r' | '\u{85}' | '\u{2028}' | '\u{2029}' }

// A line that begins with # is a comment, and what follows a semicolon or a tab is a score, as in
// constructors' lists.
fn spelling_on(untrimmed: Str) -> Text? {
  line = trim_invisible(untrimmed)
  if line.starts_with("#") { return none }
  spelling = grid_spelling(line.cut(';').0.cut('\t').0)
  if spelling.is_empty() { none } else { spelling }
}

fn gives_word(line: Str) -> Bool { spelling_on(line) is not none }
fn gives_doubtful_word(line: Str) -> Bool { gives_word(line) and is_doubtful(line) }

// A doubtful line may be a phrase, like `Apollo 13`, or a word and its score in another format.
fn is_doubtful(untrimmed: Str) -> Bool {
  line = trim_invisible(untrimmed)
  if line.has(';') or line.has('\t') { return false }
  line.has(',') or line.has('/') or ends_in_separate_digits(line)
}

fn ends_in_separate_digits(line: Str) -> Bool {
  (rest, digits) = unicode.split_suffix_where(line, unicode.is_digit)
  if digits.is_empty() { return false }
  before = rest.char_list().last() else return false
  before.is_space() or unicode.is_punctuation_or_symbol(before)
}

// The advice comes last, so that a very long line can't scroll it off the screen.
fn wrong_format(text: Str, doubtful: Int, counted: Int) -> Problem {
  (number, line) = first_doubtful(text) else panic("a refused list has a doubtful line")
  share = "{doubtful.with_commas()} of {counted.with_noun("line is", "lines are")}"
  Problem {
    message: "it seems to be in another format, since {share} doubtful. "
      + "The first is line {number}, \"{line}\". "
      + "Put a semicolon between each word and whatever follows it",
  }
}

// Returns the line with its number in an editor, where only LF, CR LF and CR begin a new one.
fn first_doubtful(text: Str) -> (Int, Text)? {
  for index, editor_line in text.replace("\r\n", "\n").split_in(ascii_set("\r\n")) {
    if lines_of(editor_line).first_where(gives_doubtful_word) is some(line) {
      return (index + 1, trim_invisible(line))
    }
  }

  none
}

// A character that no square can hold is kept, such as ₂ or an accent that's still apart from its
// letter, since dropping it would list another word.
fn grid_spelling(phrase: Str) -> Text {
  var spelling = ""
  for char in unicode.nfc(phrase).chars {
    if not is_ignored(char) { spelling.push_char(capital(char) else char) }
  }

  spelling
}

// What a bad conversion leaves in place of a letter.
const replacement_character = '\u{fffd}'

fn is_ignored(char: Char) -> Bool {
  is_invisible(char) or (unicode.is_punctuation_or_symbol(char) and char != replacement_character)
}

fn is_invisible(char: Char) -> Bool {
  char.is_space() or unicode.category(char) is :control | :format
}

fn trim_invisible(line: Str) -> Str { unicode.trim_where(line, is_invisible) }

pub fn WordList.has(self, word: [Square]) -> Bool {
  claim result == is_in_list(self, word)
  claim if word.has(:blank) { not result }

  if word.any(square => square is not :letter(_)) { return false }
  written = spell(word)

  // No other text has the same characters.
  prove every spelling in @spellings {
    if spells(spelling, word) { spelling == written }
  } by {
    utf8_back(spelling, written)
  }

  @spellings.has(written)
}

// **A word is in the list when one of the list's words has just its letters.**
pub spec fn is_in_list(words: WordList, word: [Square]) -> Bool {
  any spelling in words.spellings { spells(spelling, word) }
}

spec fn spells(spelling: Str, word: [Square]) -> Bool {
  letters = spelling.char_list()
  word.size == letters.size and every at, letter in letters { word[at] == :letter(letter) }
}
