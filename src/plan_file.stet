// What this run knows of plan.json, and so whether her plan still has to be saved.
import ./folder
import ./plan { Plan }

pub type PlanFile {
  // The plans that this run may have left in the file. There's more than one only after a save has
  // failed, since that may have replaced the file all the same.
  versions: List<Frozen<Plan>>,
  // Whether the file was missing when the plate was opened.
  is_new_plate: Bool,
}

pub fn PlanFile.new(take opened: Plan, is_new_plate: Bool) -> PlanFile {
  PlanFile { versions: [Frozen.of(opened)], is_new_plate }
}

// This goes by our own saves, and doesn't read the file.
pub fn PlanFile.is_stale(self, current: Plan) -> Bool {
  @versions.any(version => version.value != current)
}

pub fn PlanFile.save(edit self, path: Path, current: Plan) {
  version = Frozen.of(current)
  @versions.push_unique(version)
  folder.save_plan(path, current, @versions)
  @versions = [version]
}

// Something else may have removed or replaced the file since the last save. If it still holds her
// plan nothing is written, so that a full or read-only disk is no trouble.
pub fn PlanFile.ensure_saved(edit self, path: Path, current: Plan, was_edited: Bool) {
  if not @is_stale(current) {
    found = folder.reread_plan(path)
    if found == current { return }

    // A new plate needs no file until she has changed its plan.
    if found is none and @is_new_plate and not was_edited { return }
  }

  @save(path, current)
}
