// A file that several programs read and change, in which none of them sees a change that fails.
//
// A failing disk can report an error when the file has already been replaced, and the change then
// has to be taken back. `io.update` lets other programs in as soon as it has replaced the file, so
// they could rely on that change. Here the new file is locked from before it has the name until
// it's durable or has been taken back, and the others wait for that.
import file_details
import io
import system
import tasks

// How long to wait while another program saves, and how often to look.
const patience = 5s
const pause = 5ms

// The byte that's locked. It's past any contents, since some disks don't let locked bytes be read.
// A disk with no locks, such as NFS without its lock service, fails those calls as it would any
// other. It's used without them, as `io.update` does.
const unsettled_byte = system.in_use_byte - 1

// `before` is what's put back if `after` can't be saved.
pub data Change { before: List<u8>, after: List<u8> }

// A failure that came when the file may already have been replaced.
pub data LateFailure { error: io.Error, was_taken_back: Bool }

// Returns none if the file is missing.
pub fn read(path: Path) -> List<u8>? { patiently(path, () => read_settled(path)) }

// Saves the change that `plan` makes, if any, to the file's contents, which are none if it's
// missing. If another program gets in first, `plan` is called again.
pub fn update<E>(path: Path, plan: fn([u8]?) -> Change? fails E) {
  claim if succeeds { last save returned _ }

  patiently(path, () => {
    contents = read_settled(path)
    target = if Disk.save_target(path) is :same { path } else { file_details.resolve_link(path) }
    save(target, contents, plan(contents))
  })
}

fn save(path: Path, contents: [u8]?, planned: Change?) {
  // **A change is reported as saved only if the file has it, and it was synced with no error.**
  claim if succeeds and planned is some(change) {
    replace(path, _, change) returned _
      or (contents == change.after and io.sync(path) returned _ and io.sync_parent(path) returned _)
  }

  if planned is some(change) and contents != change.after {
    replace(path, contents, change)
  } else if contents is not none {
    // The file may not be durable yet, if a failing disk or a kill ended its save.
    io.sync(path)
    io.sync_parent(path)
  }
}

fn patiently<T: Owned, E>(path: Path, attempt: fn() -> T fails E | io.Error) -> T {
  deadline = Clock.monotonic() + patience
  loop {
    result = attempt() catch io.Error(error) {
      if error.reason is not :busy or Clock.monotonic() >= deadline {
        fail io.error(path, error.reason)
      }

      if tasks.sleep(pause) is not :woke { fail io.error(path, :canceled) }
      continue
    }

    return result
  }
}

// Fails with `busy` if what the file has may yet be taken back.
fn read_settled(path: Path) -> List<u8>? {
  file = io.open(path) catch io.Error { reason: :missing, .. } { return none }
  if Disk.is_locked(file.handle, unsettled_byte, 1) is :locked { fail file.error(:busy) }

  // It may be unlocked because it has just been taken back.
  if not is_at(path, file) { fail file.error(:busy) }
  file.read_all()
}

fn is_at(path: Path, file: io.File) -> Bool {
  io.stat(path) is some(named) and named.is_same_file(file.stat())
}

// Fails with `busy` if another program has the turn, or the file no longer has `contents`.
fn replace(path: Path, contents: [u8]?, change: Change) {
  // The new file is whole and durable before it has the name, and then the name is made durable.
  claim before Disk.publish(_, _, _) {
    io.File.add(_, change.after) returned _ and io.File.sync returned _
  }

  claim if succeeds {
    Disk.publish returned :done and last io.sync_parent returned _
  }

  name = path.name() else fail io.error(path, :is_folder)
  folder = match Disk.open_to_change(:path(path)) {
    :ok(handle) => handle
    :failed(reason) => fail io.error(path, reason)
  }

  draft = match Disk.draft_in_turn(folder, name.bytes, :writable, none) {
    :ok(handle) => io.File.of(handle, path.display())
    :failed(reason) => fail io.error(path, reason)
  }

  {
    draft.add(change.after)
    draft.sync()
    if read_settled(path) != contents { fail draft.error(:busy) }
  } catch error {
    _ = Disk.unlink(draft.handle)
    _ = Disk.close(draft.handle)  // Dropping it after a failed sync would log over the screen.
    fail error
  }

  _ = Disk.lock(draft.handle, unsettled_byte, 1, :exclusive)
  publish(path, draft) catch error {
    fail LateFailure { error, was_taken_back: take_back(path, draft, change) }
  }
}

fn publish(path: Path, draft: io.File) {
  published = Disk.publish(draft.handle, even_if_canceled: false, stays_open: true)
  if published is not :done {
    _ = Disk.unlink(draft.handle)
    fail draft.error(if published is :failed(reason) { reason } else { :canceled })
  }

  io.sync_parent(path)
}

// Returns whether the file is known to be without the change.
fn take_back(path: Path, draft: io.File, change: Change) -> Bool {
  current = io.read(path) catch e { return e.reason is :missing }
  if current == change.before { return true }

  io.update(path, wait: patience, contents => {
    if contents != change.after or not is_at(path, draft) { fail io.error(path, :changed) }
    change.before
  }) catch _ {
    return false
  }

  true
}
