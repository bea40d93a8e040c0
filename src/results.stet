// Replaces a folder's four result files together. They're written as hidden drafts, and none gets
// its name until all are on the disk, so that the folder doesn't end up with a mix of two runs.
// For the same reason, a run that skips pressure.csv removes the last one.
import file_changes { PendingFile, SaveOptions }
import io
import system { Disk, FsError }
import tasks

const pressure_name = "pressure.csv"
const arrivals_name = "arrivals.csv"
const measures_name = "measures.csv"
const field_name = "field.npy"
pub const names: List<Text> = [pressure_name, arrivals_name, measures_name, field_name]

const buffer_size = 1 << 18

// A result file that doesn't have its name yet.
pub type Draft { path: Text, pending: PendingFile, written: Size = 0, buffer: List<u8> = [] }

fn Draft.error(self, reason: FsError) -> io.Error { io.Error { path: @path, reason } }

pub fn Draft.add(edit self, bytes: [u8]) {
  if @buffer.size + bytes.size > buffer_size { @flush() }
  if bytes.size > buffer_size { @write(bytes) } else { @buffer.extend(bytes) }
}

fn Draft.write(edit self, bytes: [u8]) {
  if tasks.is_canceled() { fail @error(:canceled) }
  @pending.file.write_at(@written, bytes) catch reason { fail @error(reason) }
  @written += bytes.size
}

fn Draft.flush(edit self) {
  var bytes = replace(edit @buffer, [])
  @write(bytes)
  bytes.clear()
  @buffer = bytes
}

// A large file can take longer to sync than a signal allows, so this is a wait that can be
// canceled.
fn Draft.sync(edit self) {
  @flush()
  match Disk.sync_yielding(@pending.file, false) {
    :done => {}
    :failed(reason) => fail @error(reason)
    :canceled => fail @error(:canceled)
    :timed_out | :malformed => fail @error(:other)
  }
}

// The draft is removed unless `f` commits it.
fn with_draft<E>(folder: io.Folder, name: Str, f: fn(take Draft) fails E | io.Error) {
  file_changes.with_uncommitted_file_in(folder, name, SaveOptions { mode: 0o666 }, pending => {
    f(Draft { path: folder.name_of(name), pending })
  })
}

// Fails as making a draft would if `name` is anything but a file that we may write. What a run
// may not replace, it may not remove either.
fn check_removable(folder: io.Folder, name: Str) {
  _ = folder.open_to_write(name, create: false) catch e {
    if e.reason is :missing { return }
    fail if e.reason is :link { folder.error(name, :denied) } else { e }
  }
}

// Calls `f` with a draft of the pressures, or with none if they aren't to be saved.
fn with_pressure_draft<E>(
  folder: io.Folder,
  saves_pressure: Bool,
  f: fn(edit Draft?) fails E | io.Error,
) {
  if saves_pressure {
    with_draft(folder, pressure_name, (take draft) => {
      var pressure: Draft? = draft
      f(edit pressure)
    })
  } else {
    check_removable(folder, pressure_name)
    var pressure: Draft? = none
    f(edit pressure)
  }
}

// Calls `f` with drafts of the pressures, the arrivals, the measures and the field.
fn with_drafts<E>(
  folder: io.Folder,
  saves_pressure: Bool,
  f: fn(edit Draft?, edit Draft, edit Draft, edit Draft) fails E | io.Error,
) {
  with_pressure_draft(folder, saves_pressure, (edit pressure) => {
    with_draft(folder, arrivals_name, (take arrivals) => {
      with_draft(folder, measures_name, (take measures) => {
        with_draft(folder, field_name, (take field) => {
          f(edit pressure, edit arrivals, edit measures, edit field)
        })
      })
    })
  })
}

// Fails as `replace_all` would if the folder can't take the results, and changes nothing.
pub fn check_writable(out: Path, saves_pressure: Bool) {
  claim before file_changes.with_uncommitted_file_in(_, name, _, _) {
    names.has(name) and (saves_pressure or name != pressure_name)
  }

  claim never uses files except [
    files.read,
    check_removable,
    file_changes.with_uncommitted_file_in,
    io.Folder.open_to_edit,
  ]

  // Even a trial draft removes a leftover, so none is made in a folder that can't be listed.
  claim before file_changes.with_uncommitted_file_in(_, _, _, _) { io.Folder.list_names returned _ }

  // A draft only takes the right to write in the folder. `take_turn` needs to read it too.
  folder = io.Folder.open_to_edit(out)
  _ = folder.list_names()

  with_drafts(
    folder,
    saves_pressure,
    (edit _pressure, edit _arrivals, edit _measures, edit _field) => {},
  )
}

// Waits for any other run that's naming its drafts. Returns none on a disk that has no locks.
fn take_turn(folder: io.Folder) -> io.Lock? {
  folder.lock() catch io.Error { reason: :unsupported, .. } { none }
}

// `fill` writes the pressures if they're to be saved, the arrivals, the measures and the field. If
// it fails, nothing is replaced or removed.
pub fn replace_all<E>(
  out: Path,
  saves_pressure: Bool,
  fill: fn(edit Draft?, edit Draft, edit Draft, edit Draft) fails E | io.Error,
) {
  // Skipped pressures get no draft, and no new result is named until the old ones are gone.
  claim before file_changes.with_uncommitted_file_in(_, name, _, _) {
    names.has(name) and (saves_pressure or name != pressure_name)
  }

  claim before PendingFile.commit(_) {
    saves_pressure or io.Folder.remove(path: pressure_name) returned _
  }

  // The old pressures only go if they're skipped, and once the other three files are on the disk.
  claim before io.Folder.remove(_, name, _) {
    name == pressure_name
      and not saves_pressure
      and check_removable(name: pressure_name) returned _
      and Draft.sync.calls.size == 3
      and Draft.sync never failed
  }

  // Nothing else here makes, names or removes a file.
  claim never uses files except [
    files.read,
    Draft.write,
    Draft.sync,
    PendingFile.commit,
    check_removable,
    take_turn,
    file_changes.with_uncommitted_file_in,
    io.Folder.open_to_edit,
    io.Folder.remove,
  ]

  folder = io.Folder.open_to_edit(out)
  with_drafts(folder, saves_pressure, (edit pressure, edit arrivals, edit measures, edit field) => {
    fill(edit pressure, edit arrivals, edit measures, edit field)
    if edit pressure is some(draft) { draft.sync() }
    arrivals.sync()
    measures.sync()
    field.sync()

    // Neither another run nor a signal may come between these.
    _lock = take_turn(folder)
    tasks.uncanceled(forever, () => {
      if pressure is some(draft) { draft.pending.commit() } else { folder.remove(pressure_name) }
      arrivals.pending.commit()
      measures.pending.commit()
      field.pending.commit()
    })
  })
}
