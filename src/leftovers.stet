// Removes the drafts of the results that killed runs left behind. A new draft only removes the
// one whose name it takes, which misses those of runs that overlapped, and of a skipped result.
//
// `file_changes.remove_temps` would remove other files' drafts too. So this has to know how std
// names a draft and marks it as in use, which the tests with killed and running runs check.
import io
import system { Disk }
import ./results

// A run holds a lock on this byte of each of its drafts.
const in_use_byte = 1 << 62

// A draft of field.npy has a name like .field.npy.616f4264a64f674c.saving~. If that's taken, it has
// -2, -3 and so on after the digits.
fn is_draft_of(result_name: Str, name: Str) -> Bool {
  tag = name.strip_prefix(".{result_name}.")?.strip_suffix(".saving~") else return false
  (digits, number) = tag.cut('-')
  if number is some(text) and text.parse_digits(10) is none { return false }
  digits.size == 16 and digits.bytes.all(digit => digit is '0'..='9' | 'a'..='f')
}

fn is_results_draft(name: Str) -> Bool {
  results.names.any(result_name => is_draft_of(result_name, name))
}

fn remove_if_abandoned(folder: io.Folder, name: Str) {
  file = folder.open_to_write(name, create: false)
  :done = Disk.lock(file.handle, in_use_byte, 1, :exclusive) else return

  // Its run may have finished since it was opened, and the name may now be another run's draft.
  if folder.stat(name) is some(named) and named.is_same_file(file.stat()) {
    folder.remove(name, durable: false)
  }
}

pub fn remove_all(out: Path) {
  // Only a result's draft is removed, and only once this run has the lock on it.
  claim before io.Folder.remove(_, name, _) {
    is_results_draft(name)
      and last io.Folder.open_to_write(path: name) returned _
      and last Disk.lock(_, in_use_byte, 1, :exclusive) returned :done
      and after io.Folder.open_to_write(_, _, _, _, _) returned _ { Disk.lock called }
  }

  // No file is made or written.
  claim before io.Folder.open_to_write(_, _, create, _, _) { not create }
  claim never uses files except [
    files.read,
    Disk.lock,
    io.Folder.open_to_edit,
    io.Folder.open_to_write,
    io.Folder.remove,
  ]

  folder = io.Folder.open_to_edit(out)
  for name in folder.list_names() {
    // One that this user can't open or remove stays, since it's in no run's way.
    if is_results_draft(name) {
      remove_if_abandoned(folder, name) catch _ {}
    }
  }
}
