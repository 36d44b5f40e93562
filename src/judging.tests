// Judges share a rulings file, on a disk that may fail, in a folder that others may tamper with.
import io
import system { FakeDisk }
import ./fixture { alternative_of }
import ./rulings { Ruling, Rulings }

with Fs, Disk, FileInfo, FileControl = FakeDisk.new()

const path = "rulings.txt"

table Heard | rows: Str {
  cap       | "CAP ARE BEN"
  cot       | "COT ARE BEN"
  bex       | "CAT ARE BEX"
}

type Judge = first | second
type Step = Int where 0 <= it < 8
type Health = sound | fails_once(Step) | dies_after_one_sync
data Press { judge: Judge, heard: Heard, ruling: Ruling, disk: Health }
type Mishap = nothing | file_copied | copy_put_back | file_deleted | line_ends_changed
type Steps = List<(Mishap, Press)> where it.size <= 20

fn rulings_in_file(round: Round) -> Rulings? {
  if Fs.files.has(path) { rulings_file.read(path, round.puzzle) } else { none }
}

fn suffer(mishap: Mishap, edit kept: List<u8>?) {
  contents = copy Fs.files.get(path)
  match mishap {
    :nothing => {}
    :file_copied => kept = contents
    :copy_put_back => if kept is some(older) { Fs.write_file(path, older) }
    :file_deleted => _ = Fs.files.swap_remove(path)
    :line_ends_changed => if contents is some(text) and not text.has('\r') {
      Fs.write_file(path, text.replace("\n", "\r\n"))
    }
  }
}

fn make(press: Press, round: Round, edit state: App) {
  match press.disk {
    :sound => {}
    :fails_once(step) => Fs.failing_changes = [step]
    :dies_after_one_sync => Fs.syncs_before_failure = 1
  }

  rule(round, path, alternative_of(press.heard.rows), press.ruling, edit state)
  (Fs.failing_changes, Fs.syncs_before_failure) = ([], none)
}

fn check_press(press: Press, round: Round, edit state: App) {
  (shown, contents) = (state.rulings, copy Fs.files.get(path))
  found = rulings_in_file(round) else shown
  make(press, round, edit state)

  if state.notice?.contains("can't be saved") == true {
    expect press.disk is not :sound and state.rulings == shown
    return
  }

  var expected = copy found
  expected.set(alternative_of(press.heard.rows), press.ruling)
  expect state.rulings == expected
  if press.ruling is :undecided and expected == found {
    expect Fs.files.get(path) == contents
  } else {
    expect rulings_in_file(round) == expected
  }

  check_message(press, round, shown, state)
}

fn check_message(press: Press, round: Round, shown: Rulings, state: App) {
  lost = Heard.all
    .filter(heard => heard != press.heard)
    .map(heard => alternative_of(heard.rows))
    .filter(other => shown.on(other) is not :undecided)
    .filter(other => state.rulings.on(other) != shown.on(other))
  if lost.is_empty() {
    expect state.notice is none
  } else {
    expect state.notice is some(message)
      and message.starts_with("{lost.size} ruling")
      and lost.any(one => message.ends_with(" {one.title(round.puzzle)} was {shown.on(one).name}."))
  }
}

test "a, r and u do what was asked or say why not, and say which other rulings have changed" (
  steps: Steps,
) {
  round = fixture.small_round()
  var states = [App {}, App {}], kept: List<u8>? = none
  for (mishap, press) in steps {
    suffer(mishap, edit kept)
    check_press(press, round, edit states[Int(press.judge)])
    expect io.list_names(".").all(name => name == path)
  }
}
