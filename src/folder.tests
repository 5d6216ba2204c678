import system { FakeDisk }

with Fs, Disk, FileInfo, FileControl = FakeDisk.new()

// A path that's built from data wouldn't follow links.
fn path_of(folder: Path, file: Size) -> Path {
  match file {
    0 => "{folder}/plan.json"
    1 => "{folder}/checklist.txt"
    else => "{folder}/other"
  }
}

// What's under a name. All of a folder's hard links are to one file.
type Entry = missing | file | hard_link | link_to(Size)

const entries: List<Entry> = [:missing, :file, :hard_link, :link_to(0), :link_to(1), :link_to(2)]

fn fill(folder: Path, layout: [Entry], links_through: Path) {
  io.make_folders(folder)
  io.save("{folder}/shared", "shared")
  for file, entry in layout {
    at = path_of(folder, file)
    match entry {
      :missing => {}
      :file => io.save(at, "file {file}")
      :hard_link => file_details.make_hard_link("{folder}/shared", at)
      :link_to(target) => file_details.make_symlink(path_of(links_through, target), at)
    }
  }
}

// What each name reads as, starting with plan.json.
fn contents(folder: Path) -> List<Text?> {
  List.filled_by(3, file => some(io.read_text(path_of(folder, file))) catch _ { none })
}

test "however the files are linked, a checklist is saved as usual unless that would change the plan" {
  layout = [each(entries), each(entries), each(entries)]
  is_absolute = each(false, true)
  fill("plate", layout, if is_absolute { "/here/plate" } else { "../plate" })
  fill("twin", layout, if is_absolute { "/here/twin" } else { "../twin" })
  before = contents("plate")

  // The twin shows what would come of saving without a look.
  can_save = {
    io.save("twin/checklist.txt", "steps")
    true
  } catch _ {
    false
  }

  is_harmless = contents("twin")[0] == before[0]

  is_saved = {
    save_checklist("plate", "steps")
    true
  } catch _ {
    false
  }

  expect contents("plate") == if is_harmless { contents("twin") } else { before }
  expect is_saved == (can_save and is_harmless)
}
