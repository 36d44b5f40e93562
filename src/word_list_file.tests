// Which word lists the whole program takes, and which it refuses.
import server/scenarios { run_command, write_file }
import ./sample { open, press, quit, refusal, results, rule, text_of, with_sample }

// Returns the lines of the sample's word list, with `suffix` after each word.
fn sample_lines(suffix: Str) -> List<Text> {
  text_of("words.txt").lines().map(line => if line.starts_with("#") { line } else { line + suffix })
}

fn expect_refusal(list: Str, count: Str, number: Int, line: Str) {
  write_file("words.txt", list)
  expect run_command("round words.txt") == refusal(
    "words.txt: it seems to be in another format, since {count} doubtful. The first "
      + "is line {number}, \"{line}\". Put a semicolon between each word and whatever follows it"
  )
}

// Opens the sample round with this word list, and returns what d shows.
fn defensible_page(list: Str) -> List<Text> {
  write_file("words.txt", list)
  _ = results("round words.txt")  // This expects that loading the list gives no warning.
  app = open("round words.txt")
  lines = press(app, "d")
  quit(app)
  expect lines.has("Filter: (defensible only)")
  lines
}

// Returns each entry on that page, with its number of defensible grids.
fn defensible_entries(list: Str) -> List<Text> {
  defensible_page(list)
    .map(line => line.words().map(word => "{word}"))
    .filter(cells => cells[0][0].is_digit() and cells[0][cells[0].size - 1] is 'A' | 'D')
    .map(cells => "{cells[0]} {cells[cells.size - 1]}")
}

test "a rulings file isn't taken for the word list" with scenarios {
  with_sample(() => {
    rule("a")
    saved = text_of("rulings.txt")
    write_file(
      "copy.txt",
      each<Text>(saved, "\u{feff}{saved.replace("\n", "\r\n")}", saved.cut_text("Checksum").0),
    )

    for flag in ["--results", ""] {
      expect run_command("round copy.txt {flag}")
        == refusal("copy.txt: it's a rulings file, and the word list comes first")
    }

    expect results().count(line => line.ends_with("yes")) == 6
  })
}

test "a word list may have a rulings file's other lines" with scenarios {
  with_sample(() => {
    words = text_of("words.txt")
    write_file("words.txt", "Rulings:\naccepted\n{words}")
    app = open()
    expect press(app, "").has("19A GEM It may be set 7 6 1 5")
    quit(app)
  })
}

test "a word list in another format is refused" with scenarios {
  with_sample(() => {
    suffix = each(",50", " 50", ":50", "/SM")
    expect_refusal(sample_lines(suffix).join("\n"), "30 of 30 lines are", 2, "air{suffix}")
  })
}

test "CR LF ends one line, and an empty line has a number" with scenarios {
  with_sample(() => {
    var lines = sample_lines(",50")
    lines.insert(1, "")
    expect_refusal(lines.join("\r\n") + "\r\n", "30 of 30 lines are", 3, "air,50")
  })
}

test "a word list loads with or without scores" with scenarios {
  with_sample(() => {
    list = sample_lines(each("", ";50", "\t50")).join("\n")
    expect defensible_entries(list) == ["19A 5", "15D 5", "1A 1", "1D 1"]
  })
}

test "a word list loads if just half of its lines are doubtful" with scenarios {
  with_sample(() => {
    expect defensible_entries("gel\nell\nApollo 13\nAC/DC\n") == ["19A 5", "15D 5"]
  })
}

test "a word list is refused if more than half of its lines are doubtful" with scenarios {
  with_sample(() => {
    expect_refusal("gel\nell\nApollo 13\nAC/DC\nYes, dear\n", "3 of 5 lines are", 3, "Apollo 13")
  })
}

test "a phrase with a semicolon isn't doubtful" with scenarios {
  with_sample(() => {
    expect defensible_entries("gel\nell\nApollo 13;\nAC/DC;50\nYes, dear;50\n")
      == ["19A 5", "15D 5"]
  })
}

test "a comment isn't doubtful" with scenarios {
  with_sample(() => {
    expect defensible_entries("# one, two\n# and/or\n# version 3\ngel\nell\n") == ["19A 5", "15D 5"]
  })
}

test "comments, empty lines and a leading tab don't excuse a doubtful line" with scenarios {
  with_sample(() => {
    expect_refusal("# one\n# two\n\n\tgel,50\n", "1 of 1 line is", 4, "gel,50")
  })
}

test "digits that are part of a word aren't doubtful" with scenarios {
  with_sample(() => {
    list = "123\nR2D2\nB12\n"
    expect defensible_entries(list).is_empty() and defensible_page(list).has("No entry matches.")
  })
}
