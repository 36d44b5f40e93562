// Which word lists the whole program takes, and which it refuses.
import server/scenarios { run_command, write_file }
import ./sample { open, press, quit, refusal, results, rule, text_of, with_sample }

test "a rulings file isn't taken for the word list" with scenarios {
  with_sample(() => {
    rule("a")
    saved = text_of("rulings.txt")
    write_file(
      "copy.txt",
      each<Text>(saved, "\u{feff}{saved.replace("\n", "\r\n")}", saved.cut_text("Checksum").0),
    )

    for flag in ["--results", ""] {
      expect run_command("round copy.txt {flag}")
        == refusal("copy.txt: it's a rulings file, and the word list comes first")
    }

    expect results().count(line => line.ends_with("yes")) == 6
  })
}

test "a word list may have a rulings file's other lines" with scenarios {
  with_sample(() => {
    words = text_of("words.txt")
    write_file("words.txt", "Rulings:\naccepted\n{words}")
    app = open()
    expect press(app, "").has("19A GEM It may be set 7 6 1 5")
    quit(app)
  })
}
