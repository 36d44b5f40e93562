import ./fixture
import ./grid { Grid }
import ./load
import ./rulings { Rulings }
import ./rulings_text

with Fs, Disk, FileInfo, FileControl = fixture.disk_with_round()

fn is_listed(word: Str, list: Str) -> Bool { WordList.parse(list).has(Grid.parse(word).squares) }

test is_listed {
  "CAT", "dog\r\nCat\r\n" => true
  "CAT", "cats\nca\nscat" => false
  "ATON", "a ton"         => true
  "ONEIL", "O'Neil"       => true
  "R2D2", "R2-D2"         => true
  "CAT", "CAT;50"         => true
  "CAT", "\tcat\t50"      => true
  "CAT50", "CAT;50"       => false
  "CAT", "# cat"          => false
  "AÑO", "an\u{303}o"     => true
  "ANO", "año"            => false
}

test "an accent counts even if no single character has it" {
  expect not is_listed("SPINAL", "spin\u{308}al")
  expect not is_listed("ẸJA", "ẹ\u{301}ja")
}

test "a small digit or a lost letter isn't dropped from a word" {
  expect not is_listed("CO", "CO₂")
  expect not is_listed("NE", "n\u{fffd}e")
}

test "a comment is a whole line, and a score begins at the first semicolon" {
  expect is_listed("NO1", "dog\nNo. #1") and is_listed("CAT", "cat;50;a pet")
}

test "a comma, a space, a slash or a symbol doesn't end a word" {
  list = "dog\n{each("cat,50", "cat 50", "cat/50", "cat$50")}"
  expect is_listed("CAT50", list) and not is_listed("CAT", list)
}

test "a line can end in a lone CR" {
  list = "# words\rcat\rdog\r"
  expect is_listed("CAT", list) and is_listed("DOG", list)
  expect not is_listed("CATDOG", "cat\rdog")
}

test "a line can end in a line separator" {
  expect is_listed("DOG", "cat\u{2028}dog") and not is_listed("CATDOG", "cat\u{2028}dog")
}

// This is what comes of joining two files.
test "a comment can follow a byte-order mark" {
  expect not is_listed("ANIMALS", "red\n\u{feff}# animals\ncat")
}

test "a word with a blank is never listed" { expect not is_listed("C.T", "cat\nct\nc_t\nc.t") }

test "a word is counted once" {
  expect WordList.parse("cat\nCAT;50\n\n--\n# words\ndog").spellings.size == 2
}

// Digits of every kind are in the categories N, letters in L and accents in M. Co and Cn are
// characters that Unicode gives no meaning, and U+FFFD is a letter that was lost.
fn may_be_part_of_word(char: Char) -> Bool {
  label = unicode.category(char).label
  label[0] is 'L' | 'M' | 'N' or label is "Co" | "Cn" or char == '\u{fffd}'
}

test "no character that may be part of a word is dropped, and no other is kept" {
  for code in 0..0x20000 {
    char = Char.of(u32(code)) else continue

    // A few symbols, such as U+2ADC, are defined as another symbol with an accent.
    parts = unicode.nfc("{char}").char_list()
    expect (grid_spelling("1{char}2") != "12") == parts.any(part => may_be_part_of_word(part))
  }
}

// Unicode's mandatory line breaks.
table Break           | text: Str {
  line_feed           | "\n"
  cr_lf               | "\r\n"
  carriage_return     | "\r"
  vertical_tab        | "\u{b}"
  form_feed           | "\u{c}"
  next_line           | "\u{85}"
  line_separator      | "\u{2028}"
  paragraph_separator | "\u{2029}"
}

table Padding      | text: Str {
  nothing          | ""
  space_and_tab    | " \t"
  no_break_space   | "\u{a0}"
  zero_width_space | "\u{200b}"
  mark_and_tab     | "\u{feff}\t"
}

table Content   | text: Str         | word: Str? | is_doubtful: Bool {
  plain         | "cat"             | "CAT"      | false
  spaced        | "a ton"           | "ATON"     | false
  number        | "123"             | "123"      | false
  joined_digits | "B12"             | "B12"      | false
  inner_digits  | "7-11 store"      | "711STORE" | false
  scored        | "dog;50"          | "DOG"      | false
  tabbed        | "emu\t50"         | "EMU"      | false
  scored_phrase | "Yes, dear\t5/10" | "YESDEAR"  | false
  closed_phrase | "Apollo 13;"      | "APOLLO13" | false
  comma         | "Yes, dear"       | "YESDEAR"  | true
  empty_column  | "fox,"            | "FOX"      | true
  slash         | "AC/DC"           | "ACDC"     | true
  spaced_digits | "Apollo 13"       | "APOLLO13" | true
  marked_digit  | "gnu:5"           | "GNU5"     | true
  wide_digits   | "yak\u{3000}５０" | "YAK５０"  | true
  small_digit   | "CO ₂"            | "CO₂"      | false
  negative      | "-40"             | "40"       | true
  comment       | "# animals"       | none       | false
  odd_comment   | "# and/or, 3"     | none       | false
  empty_row     | ",,"              | none       | false
  score_alone   | ";50"             | none       | false
  empty         | ""                | none       | false
}

type Outcome = loaded(Set<Text>) | refused(List<Text>)

// Opens a round with this as its word list.
fn outcome_of(list: Str) -> Outcome {
  Fs.files["words.txt"] = copy list.bytes
  round = load.read_round("final", "words.txt") catch refusal { return :refused(refusal.lines) }
  :loaded(round.words.spellings)
}

data Line { indent: Padding, content: Content, trailer: Padding, end: Break }

fn text_of(lines: [Line]) -> Text {
  lines
    .map(line => "{line.indent.text}{line.content.text}{line.trailer.text}{line.end.text}")
    .join("")
}

test "a list is refused if most of its words are doubtful, and otherwise has just those words" (
  lines: List<Line>,
) {
  outcome = outcome_of(text_of(lines))
  words = lines.filter_map(line => line.content.word.map(word => "{word}"))
  doubtful = lines.count(line => line.content.is_doubtful)
  if words.is_empty() {
    expect outcome == :refused(["words.txt: it has no words"])
  } else if doubtful <= words.size - doubtful {
    expect outcome == :loaded(Set.of(words))
  } else {
    first = lines.find_where(line => line.content.is_doubtful) else panic("none is doubtful")
    above = text_of(lines[..first])
    number = 1 + above.count("\n") + above.count("\r") - above.count("\r\n")
    expect outcome is :refused([message])
      and message.contains(" {doubtful} of {words.size} line")
      and message.contains(" line {number}, \"{lines[first].content.text}\".")
  }
}

// A word is never silently joined to its score, so long as something can be seen between them.
test "whatever parts words from their scores, the list has those words or is refused" {
  for code in 0..0x20000 {
    char = Char.of(u32(code)) else continue
    if unicode.category(char).label[0] is not 'P' | 'S' | 'Z' { continue }
    if outcome_of("cap{char}50\npen{char}7\n") is :loaded(spellings) {
      expect spellings.has("CAP") and spellings.has("PEN")
    }
  }
}

// The first line of the file that the program writes.
fn rulings_heading() -> Text {
  rulings_text.format(fixture.small_puzzle(), Rulings.new()).cut('\n').0
}

// The rest may be any bytes, since a rulings file that's damaged is no more a word list.
test "a list that begins with a rulings file's heading is refused as one, whatever follows" (
  indent: Padding,
  trailer: Padding,
  rest: (Break, List<Line>, List<u8>)?,
) {
  var contents = "{indent.text}{rulings_heading()}{trailer.text}".into_bytes()
  if rest is some((end, lines, junk)) { contents += concat([end.text, text_of(lines), junk]) }
  Fs.files["words.txt"] = contents
  expect load.read_round("final", "words.txt") fails load.Refusal {
    lines: ["words.txt: it's a rulings file, and the word list comes first"],
  }
}

test "no other list is refused for having that heading, or a part of it" {
  heading = rulings_heading()
  start = each<Text>("cat\n{heading}", "\n{heading}", "# {heading}", "{heading};", heading[..7])
  expect outcome_of("{start}\ndog") is :loaded(spellings) and spellings.has("DOG")
}
