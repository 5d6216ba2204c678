// What this run knows of checklist.txt, and so whether it's out of date.
import ./folder { NotSaved }

pub type ChecklistFile {
  // What the file may hold, or nothing if it's missing. There's more than one version only after a
  // save has failed, since that may have replaced the file all the same.
  versions: List<Frozen<List<u8>>>,
  is_unreadable: Bool,
}

pub fn ChecklistFile.new() -> ChecklistFile { ChecklistFile { versions: [], is_unreadable: false } }

// Following a checklist that no longer matches the plan would ruin the plate. One that can't be
// read may be such a checklist.
pub fn ChecklistFile.is_stale(self, current: Str) -> Bool {
  @is_unreadable or @versions.any(version => version.value[..] != current.bytes)
}

// Something else may replace or remove the file at any time, or make it unreadable.
pub fn ChecklistFile.reread(edit self, path: Path) {
  found = folder.load_checklist(path) catch _ {
    @is_unreadable = true
    return
  }

  @is_unreadable = false
  page = found else return @versions.clear()

  // Finding one of the expected versions settles nothing, since a failed save may not last.
  if not @versions.any(version => version.value == page) { @versions = [Frozen.of(page)] }
}

// `write` is passed in so that the screen can be tested without a disk.
pub fn ChecklistFile.save(edit self, current: Str, write: fn(Str) fails NotSaved) {
  page = Frozen.of(copy current.bytes)
  write(current) catch e {
    if e is :disk(_) { @versions.push_unique(page) }
    fail e
  }

  @versions = [page]
  @is_unreadable = false
}
