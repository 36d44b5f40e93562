// wrong_squares ROUND WORDS [RULINGS] [--results]
//
// Loads a tournament round, and lets the judges browse its wrong answers and rule on them until
// they quit, or else prints the results.
import cli
import io
import screen_io { ScreenIo }
import system
import terminal
import extra/term_ui as ui
import ./app { App }
import ./judging
import ./load
import ./looks
import ./results
import ./round { Round }
import ./rulings { Rulings }
import ./rulings_file
import ./view

// **Only making or undoing a ruling changes a file.**
claim never uses files except [files.read, rulings_file.record]
claim never uses rulings_file.record except [judging.rule]

// Browses the wrong answers in a round of a crossword tournament.
data Options {
  round: cli.File,     // a folder with solution.txt, clues.txt and grids/NAME.txt
  words: cli.File,     // a word list, with one word on each line
  rulings: cli.File?,  // the file that keeps the judges' rulings
  results: Bool,       // print each contestant's figures as CSV, and exit
}

Options is cli.Cli { round as "ROUND", words as "WORDS", rulings as "RULINGS" }

// How long the program has to finish after a signal such as SIGTERM.
const time_to_stop = 5s

// No key needs Alt, and reading it would swallow a key that's pressed just after Escape.
const screen_options = ui.Options { theme: looks.theme, uses_alt: false }

// Takes over the terminal, runs the view until it ends, and then puts the terminal back.
fn run_on_screen(round_name: Str, round: Round, rulings_path: Path?, made: Rulings) -> ui.Ending {
  var state = App { rulings: made }
  (ending, received) = terminal.full_screen(time_to_stop, screen => with ScreenIo = screen.io() {
    ui.run(edit state, screen_options, (edit draft, edit provider) => with ui.View = edit provider {
      view.show(round_name, round, rulings_path, edit draft)
    })
  })

  // If a signal stopped the program, it exits by that signal once main has returned.
  if received is some(signal) { Signals.exit_with_signal(signal) }
  ending
}

fn read_files(options: Options) -> (Round, Rulings) {
  round = load.read_round(options.round.path(), options.words.path())
  path = options.rulings?.path() else return (round, Rulings.new())

  // A slip in the file's name mustn't send the scorers unrevised figures.
  made = load.or_refuse(() => if options.results {
    rulings_file.read(path, round.puzzle)
  } else {
    rulings_file.read_if_any(path, round.puzzle)
  })

  (round, made)
}

fn print_results(round: Round, made: Rulings) -> u8 {
  io.write_stdout(results.as_csv(round, made)) catch e {
    return io.report(1, "wrong_squares: can't print the results: {e}")
  }

  0
}

pub fn main() -> u8 {
  options = cli.read<Options>("wrong_squares") catch e { return cli.report(e) }
  (round, made) = read_files(options) catch refusal {
    for line in refusal.lines { Log.line("wrong_squares: {system.unquoted_line(line)}") }
    return 1
  }

  if options.results { return print_results(round, made) }

  ending = run_on_screen(options.round.text(), round, options.rulings?.path(), made) catch e {
    return io.report(1, "wrong_squares: can't use the terminal: {e}")
  }

  match ending {
    :quit => 0
    :interrupted => 130  // as a shell reports Ctrl-C
  }
}
