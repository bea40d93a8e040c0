// Replaces a folder's four result files together. They're written as hidden drafts, and none gets
// its name until all are on the disk, so that the folder doesn't end up with a mix of two runs.
// For the same reason, a run that skips pressure.csv removes the last one.
import file_changes { PendingFile, SaveOptions }
import io
import system { Disk, FsError }
import tasks

const pressure_name = "pressure.csv"
const arrivals_name = "arrivals.csv"
const measures_name = "measures.csv"
const field_name = "field.npy"
pub const names: List<Text> = [pressure_name, arrivals_name, measures_name, field_name]

// Where a run saves its results, and whether pressure.csv is left out of them.
pub data Destination { folder: Path, skips_pressure: Bool }

const buffer_size = 1 << 18

// A result file that doesn't have its name yet.
pub type Draft { path: Text, pending: PendingFile, written: Size = 0, buffer: List<u8> = [] }

fn Draft.error(self, reason: FsError) -> io.Error { io.Error { path: @path, reason } }

pub fn Draft.add(edit self, bytes: [u8]) {
  if @buffer.size + bytes.size > buffer_size { @flush() }
  if bytes.size > buffer_size { @write(bytes) } else { @buffer.extend(bytes) }
}

fn Draft.write(edit self, bytes: [u8]) {
  if tasks.is_canceled() { fail @error(:canceled) }
  @pending.file.write_at(@written, bytes) catch reason { fail @error(reason) }
  @written += bytes.size
}

fn Draft.flush(edit self) {
  var bytes = replace(edit @buffer, [])
  @write(bytes)
  bytes.clear()
  @buffer = bytes
}

// A large file can take longer to sync than a signal allows, so this is a wait that can be
// canceled.
fn Draft.sync(edit self) {
  @flush()
  match Disk.sync_yielding(@pending.file, false) {
    :done => {}
    :failed(reason) => fail @error(reason)
    :canceled => fail @error(:canceled)
    :timed_out | :malformed => fail @error(:other)
  }
}

// One run's drafts. `pressure` is none if the pressures are skipped.
pub data Drafts { pressure: Draft?, arrivals: Draft, measures: Draft, field: Draft }

// The draft is removed unless `f` commits it.
fn with_draft<E>(folder: io.Folder, name: Str, f: fn(take Draft) fails E | io.Error) {
  file_changes.with_uncommitted_file_in(folder, name, SaveOptions { mode: 0o666 }, pending => {
    f(Draft { path: folder.name_of(name), pending })
  })
}

// Calls `f` with `pressure` and new drafts of the three results that every run saves.
fn with_other_drafts<E>(
  folder: io.Folder,
  take pressure: Draft?,
  f: fn(edit Drafts) fails E | io.Error,
) {
  with_draft(folder, arrivals_name, (take arrivals) => {
    with_draft(folder, measures_name, (take measures) => {
      with_draft(folder, field_name, (take field) => {
        var drafts = Drafts { pressure, arrivals, measures, field }
        f(edit drafts)
      })
    })
  })
}

// Calls `f` with a draft of each result that's to be saved.
fn with_drafts<E>(folder: io.Folder, out: Destination, f: fn(edit Drafts) fails E | io.Error) {
  if out.skips_pressure { return with_other_drafts(folder, none, f) }
  with_draft(folder, pressure_name, (take pressure) => with_other_drafts(folder, pressure, f))
}

// Fails as making a draft would if `name` is anything but a file that we may write. What a run
// may not replace, it may not remove either.
fn check_removable(folder: io.Folder, name: Str) {
  _ = folder.open_to_write(name, create: false) catch e {
    if e.reason is :missing { return }
    fail if e.reason is :link { folder.error(name, :denied) } else { e }
  }
}

// Fails as `replace_all` would if the folder can't take the results. It makes trial drafts and
// drops them, which leaves the results as they were, but may remove a killed run's leftovers.
pub fn check_writable(out: Destination) {
  claim before file_changes.with_uncommitted_file_in(_, name, _, _) {
    names.has(name) and not (out.skips_pressure and name == pressure_name)
  }

  claim never uses files except [
    files.read,
    check_removable,
    file_changes.with_uncommitted_file_in,
    io.Folder.open_to_edit,
  ]

  // A folder that can't be listed gets no trial draft, so it keeps even its leftovers.
  claim before file_changes.with_uncommitted_file_in(_, _, _, _) { io.Folder.list_names returned _ }

  // A draft only takes the right to write in the folder. `take_turn` needs to read it too.
  folder = io.Folder.open_to_edit(out.folder)
  _ = folder.list_names()

  if out.skips_pressure { check_removable(folder, pressure_name) }
  with_drafts(folder, out, (edit _drafts) => {})
}

// Waits for any other run that's naming its drafts. Returns none on a disk that has no locks.
fn take_turn(folder: io.Folder) -> io.Lock? {
  folder.lock() catch io.Error { reason: :unsupported, .. } { none }
}

// `fill` writes the drafts. If it fails, no result is replaced or removed.
pub fn replace_all<E>(out: Destination, fill: fn(edit Drafts) fails E | io.Error) {
  // Skipped pressures get no draft, and no new result is named until the old ones are gone.
  claim before file_changes.with_uncommitted_file_in(_, name, _, _) {
    names.has(name) and not (out.skips_pressure and name == pressure_name)
  }

  claim before PendingFile.commit(_) {
    not out.skips_pressure or io.Folder.remove(path: pressure_name) returned _
  }

  // The old pressures only go if they're skipped, and once the other three files are on the disk.
  claim before io.Folder.remove(_, name, _) {
    name == pressure_name
      and out.skips_pressure
      and check_removable(name: pressure_name) returned _
      and Draft.sync.calls.size == 3
      and Draft.sync never failed
  }

  // Nothing else here makes, names or removes a file.
  claim never uses files except [
    files.read,
    Draft.write,
    Draft.sync,
    PendingFile.commit,
    check_removable,
    take_turn,
    file_changes.with_uncommitted_file_in,
    io.Folder.open_to_edit,
    io.Folder.remove,
  ]

  folder = io.Folder.open_to_edit(out.folder)
  if out.skips_pressure { check_removable(folder, pressure_name) }
  with_drafts(folder, out, (edit drafts) => {
    fill(edit drafts)
    if edit drafts.pressure is some(pressure) { pressure.sync() }
    drafts.arrivals.sync()
    drafts.measures.sync()
    drafts.field.sync()

    // Neither another run nor a signal may come between these.
    _lock = take_turn(folder)
    tasks.uncanceled(forever, () => {
      match drafts.pressure {
        some(pressure) => pressure.pending.commit()
        none => folder.remove(pressure_name)
      }

      drafts.arrivals.pending.commit()
      drafts.measures.pending.commit()
      drafts.field.pending.commit()
    })
  })
}
