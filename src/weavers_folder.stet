// Saves the pictures and the instructions in the folder that the weavers get. This is the only
// module that changes files.
import io
import ./gallery
import ./leftovers

const sheet_name = "instructions.txt"
const unfinished_note = "UNFINISHED: not all of this folder's files were saved. Run weave again.\n"

// A folder that has been made, and in which the instructions and these pictures could be saved.
pub type Folder { path: Path, design_file: Path, picture_names: List<Text> }

pub data WouldReplaceDesign {}

type OnlyTrying {}

// Makes the folder, and fails if a file can't be saved there or would replace the design. It
// changes none of the folder's files.
pub fn prepare(path: Path, design_file: Path, names: gallery.Names) -> Folder {
  folder = Folder { path, design_file, picture_names: names.all() }
  folder.make_and_check()
  folder
}

fn Folder.make_and_check(self) {
  io.make_folders(@path)
  names: List<Text> = [sheet_name] + @picture_names
  for name in names {
    if io.is_same_file("{@path}/{name}", @design_file) { fail WouldReplaceDesign {} }
  }

  // A save that's given up leaves the file as it was.
  for name in names {
    io.save_with("{@path}/{name}", fill: _ => fail OnlyTrying {}) catch OnlyTrying(_) {}
  }
}

// Returns the notes on leftovers, which it looks for before another run can save there.
pub fn Folder.save(self, pictures: gallery.Pictures, sheet: Str) -> List<Text> {
  // The folder may have been removed, or the design moved into it, while the pictures were drawn.
  @make_and_check()
  _lock = @wait_for_turn()

  // In this order, a run that stops partway never leaves instructions beside another's pictures.
  io.save("{@path}/{sheet_name}", unfinished_note)
  io.save("{@path}/{pictures.cloth.name}", pictures.cloth.contents)
  for file in pictures.close_ups { io.save("{@path}/{file.name}", file.contents) }
  io.save("{@path}/{sheet_name}", sheet)

  leftovers.notes(@path, @picture_names) catch e { ["can't look for leftovers in {e.unquoted()}"] }
}

// Runs take turns, if the disk has locks. Locking a folder takes the right to list it, so without
// that they lock a file in it, unless that's another user's.
fn Folder.wait_for_turn(self) -> io.Lock? {
  {
    io.lock("{@path}/") catch io.Error { reason: :denied, .. } { io.lock("{@path}/.weave-lock") }
  } catch io.Error { reason: :unsupported | :denied, .. } {
    none
  }
}

// The weavers get the whole folder, so they could read the supplies in a design that's kept there.
pub fn privacy_note(path: Path, design_file: Path) -> Text? {
  is_inside = io.is_within(design_file, path) catch e {
    return "can't tell whether the design is in the weavers' folder: {e.unquoted()}"
  }

  if not is_inside { return none }
  "the design has your prices, so take it out of the folder before the weavers get it"
}
