// The folder that holds one plate's files.
import file_details
import io
import json
import ./plan { Plan }
import ./refusal { Refusal }

pub type CannotOpen { pub message: LogLine }

pub type NotSaved = disk(io.Error) | changed_elsewhere | would_replace_plan

// The reason alone, for the screen, where a file's path could crowd it out.
pub fn NotSaved.reason(self) -> LogLine {
  match self {
    :disk(problem) => "{problem.reason}"
    :changed_elsewhere => "something else changed plan.json; move it away first"
    :would_replace_plan => "it would replace your plan, because of a link"
  }
}

pub NotSaved is Shown {
  fn text(self) -> LogLine {
    if self is :disk(problem) { "{problem}" } else { @reason() }
  }
}

// Makes the folder if it's new, and keeps other runs out until the result is dropped. Otherwise
// each would save over the other's work.
pub fn lock(folder: Path) -> io.Lock {
  {
    io.make_folders(folder)
    io.lock("{folder}/", 0s)
  } catch e {
    if e.reason is :busy {
      fail CannotOpen { message: "that plan is open in another window" }
    }

    fail CannotOpen { message: "can't use the folder: {e}" }
  }
}

// Returns none for a new plate.
pub fn load_plan(folder: Path) -> Plan? {
  // Only a missing file stands for a new plan. Any other would be saved over.
  claim if succeeds {
    (io.read returned _ and Plan.from_json returned _)
      or io.read failed io.Error { reason: :missing, .. }
  }

  contents = io.read("{folder}/plan.json") catch e {
    if e.reason is :missing { return none }
    fail CannotOpen { message: "can't read the plan: {e}" }
  }

  Plan.from_json(contents) catch e {
    reason: LogLine = match e {
      json.Error(problem) => "{problem}"
      Refusal(refusal) => "{refusal.message()}"
    }

    fail CannotOpen { message: "plan.json doesn't hold a valid plan: {reason}" }
  }
}

// What plan.json holds by now, or none if it's missing.
pub fn reread_plan(folder: Path) -> Plan? {
  found = read_if_present("{folder}/plan.json") catch e { fail NotSaved.disk(e) }
  plan_held_in(try found)
}

// Replaces the file only if it's missing or holds one of our own plans. The lock doesn't keep out
// an editor or a restored backup, and it stays with the old folder if that's renamed.
pub fn save_plan(folder: Path, plan: Plan, ours: [Frozen<Plan>]) {
  io.update("{folder}/plan.json", wait: 0s, found => {
    if found is some(contents) {
      held = plan_held_in(contents)
      if not ours.any(own => own.value == held) { fail NotSaved.changed_elsewhere }
    }

    plan.to_json().into_bytes()
  }) catch io.Error(e) {
    fail NotSaved.disk(e)
  }
}

// The file was a plan or missing when the plate was opened, so anything else isn't our doing.
fn plan_held_in(contents: [u8]) -> Plan {
  Plan.from_json(contents) catch _ { fail NotSaved.changed_elsewhere }
}

pub fn load_checklist(folder: Path) -> List<u8>? { read_if_present("{folder}/checklist.txt") }

fn read_if_present(file: Path) -> List<u8>? {
  // Reading a named pipe would wait for a writer.
  if io.stat(file) is some(found) and found.kind is not :file { fail io.error(file, :not_file) }
  io.read(file) catch io.Error { reason: :missing, .. } { none }
}

pub fn save_checklist(folder: Path, text: Str) {
  file: Path = "{folder}/checklist.txt"
  {
    if would_replace(file, "{folder}/plan.json") { fail NotSaved.would_replace_plan }
    io.save(file, text)
  } catch io.Error(e) {
    fail NotSaved.disk(e)
  }
}

// Whether saving one file would replace or create the other. `io.is_same_file` won't do, since it
// misses a link to a missing file, and counts hard links, which a save only parts.
fn would_replace(saved: Path, other: Path) -> Bool {
  // Nothing can be read or saved through links that leave the folder or go in a circle.
  _ = (io.stat(saved), io.stat(other)) catch io.Error { reason: :denied | :invalid, .. } {
    return false
  }

  io.is_within(destination(other), destination(saved))
}

// Where a save would write, or the path itself if it's a link that a save wouldn't follow.
fn destination(file: Path) -> Path {
  file_details.resolve_link(file) catch io.Error { reason: :denied | :invalid, .. } { file }
}
