import file_details
import sim
import system { FakeDisk }
import tasks
import ./fixture { alternative_of, small_puzzle }
import ./load

with Fs, Disk, FileInfo, FileControl = FakeDisk.new()

const cap = "CAP ARE BEN"
const cot = "COT ARE BEN"
const bex = "CAT ARE BEX"

fn rule(shown: Rulings, rows: Str, ruling: Ruling) -> Rulings {
  record("rulings.txt", small_puzzle(), shown, alternative_of(rows), ruling)
}

fn on_disk() -> Rulings { read("rulings.txt", small_puzzle()) }

test "each ruling is saved as it's made, changed or undone" {
  var shown = Rulings.new()
  for (rows, ruling) in [
    (cap, Ruling.accepted),
    (cot, Ruling.rejected),
    (cap, Ruling.rejected),
    (cot, Ruling.undecided),
  ] {
    shown = rule(shown, rows, ruling)
    expect shown.on(alternative_of(rows)) == ruling and on_disk() == shown
  }

  expect shown.made.size == 1 and Fs.files.keys() == ["rulings.txt"]
}

test "a file that has gone is written again with all the rulings" {
  shown = rule(Rulings.new(), cap, :accepted)
  Fs.files.swap_remove("rulings.txt")
  expect rule(shown, cot, :accepted).made.size == 2 and on_disk().made.size == 2
}

test "a file that was damaged since it was read is left alone" {
  shown = rule(Rulings.new(), cap, :accepted)
  (damaged, reason) =
    each<(List<u8>, Str)>(([], "it isn't a rulings file"), ([0xff], "it isn't UTF-8 text"))
  Fs.files["rulings.txt"] = damaged
  expect rule(shown, cot, :accepted) fails Problem { message: "rulings.txt: {reason}" }
  expect Fs.files["rulings.txt"] == damaged
}

test "a file that an editor gave a byte-order mark is still used" {
  shown = rule(Rulings.new(), cap, :accepted)
  Fs.files["rulings.txt"] = concat(["\u{feff}", Fs.files["rulings.txt"]])
  expect on_disk() == shown and rule(shown, cot, :accepted) == on_disk()
}

test "whichever step of a save fails, the file has just what's shown, even after a power cut" {
  var shown = rule(Rulings.new(), cap, :accepted)
  Fs.failing_changes = [each(0..12)]
  (rows, ruling) = each((cot, Ruling.accepted), (cap, Ruling.undecided))
  shown = rule(shown, rows, ruling) catch _ { shown }
  expect on_disk() == shown

  Disk.restart(each(0..10))
  expect on_disk() == shown
}

test "if a disk goes on failing, the judge is warned whenever the file has a ruling that wasn't made" {
  shown = rule(Rulings.new(), cap, :accepted)
  Fs.syncs_before_failure = each(0, 1)
  _ = rule(shown, cot, :accepted) catch problem {
    expect problem.message.contains("may have it all the same") == (on_disk() != shown)
    expect on_disk().on(alternative_of(cap)) is :accepted
    return
  }

  panic("a save takes two syncs")
}

test "judges who rule at the same time keep each other's rulings, whatever fails" {
  first = rule(Rulings.new(), cap, :accepted)
  grids = [cot, bex, "WAT ARE BEN"]
  were_made = simulate(() => tasks.map(grids, rows => {
    _ = rule(first, rows, :accepted) catch _ { return false }
    true
  }))

  Disk.restart(Sim.below(9))
  expect on_disk().on(alternative_of(cap)) is :accepted
  for index, rows in grids {
    if were_made[index] { expect on_disk().on(alternative_of(rows)) is :accepted }
  }
}

test "on a sound disk, judges who rule at the same time all succeed" {
  _ = simulate(
    only: [],
    () => tasks.map([cap, cot, bex], rows => rule(Rulings.new(), rows, :accepted)),
  )
  expect on_disk().made.size == 3
}

// Returns what the judge is then shown for that alternative, or none if they're told of a failure.
fn shown_after(shown: Rulings, rows: Str, ruling: Ruling) -> Ruling? {
  made = rule(shown, rows, ruling) catch _ { return none }
  made.on(alternative_of(rows))
}

type Step = Int where 0 <= it < 12

test "a ruling that one judge is shown outlasts another's failure to save the same, in any order" (
  earlier: Ruling,
  asked: Ruling,
  failing_step: Step,
  is_slow: Bool,
) {
  shown = rule(rule(Rulings.new(), cot, :rejected), cap, earlier)
  Fs.failing_changes = [failing_step]
  faults: List<sim.FaultKind> = if is_slow { [:slow] } else { [] }
  outcomes = simulate(only: faults, () => tasks.map_index(2, _ => shown_after(shown, cap, asked)))

  // Only one step fails, but a slow disk may keep the other judge waiting until they give up.
  expect outcomes.has(asked) or is_slow
  Disk.restart(Sim.below(9))
  if outcomes.has(asked) { expect on_disk().on(alternative_of(cap)) == asked }
  expect on_disk().on(alternative_of(cot)) is :rejected
}

test "a save through a link changes the file that it leads to, which needn't exist" {
  io.make_folders("shared")
  file_details.make_symlink("shared/real.txt", "rulings.txt")
  shown = rule(rule(Rulings.new(), cap, :accepted), cot, :rejected)
  expect read("shared/real.txt", small_puzzle()) == shown
}

test "a link to a rulings file that's out of reach isn't taken for a new file" {
  file_details.make_symlink("unmounted/rulings.txt", "rulings.txt")
  expect load.or_refuse(() => read_if_any("rulings.txt", small_puzzle())) fails load.Refusal {
    lines: ["rulings.txt: no such file or folder"],
  }
}

test "a disk that has no locks can still be used" {
  shown = rule(Rulings.new(), cap, :accepted)
  Disk.is_locked.answer_next(:failed(:other))
  Disk.lock.answer_next(:failed(:other))
  expect rule(shown, cot, :accepted) == on_disk() and on_disk().made.size == 2
}
