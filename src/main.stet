// The command. This is the only module that reads or writes files.
import cli
import io
import system
import unicode
import ./buying { Supplies }
import ./design { Design }
import ./gallery
import ./instructions
import ./loom
import ./png
import ./report
import ./wording

const sheet_name = "instructions.txt"
const unfinished_note = "UNFINISHED: not all of this folder's files were saved. Run weave again.\n"

// Nothing is ever removed or renamed, since a file may be the user's own.
claim never uses files except [files.read, io.make_folders, io.lock, io.save, io.save_with]

// Weaves the cloth that DESIGN describes, saves its pictures and instructions in FOLDER, and prints
// its size, its order's warps, its yarn, what to buy and its loose spans.
data Options {
  design: cli.File,
  folder: cli.File,
  zoom: loom.Count?,  // how many pixels to give the shorter side of a crossing
}

Options is cli.Cli { design as "DESIGN", folder as "FOLDER" }

type WouldReplaceDesign {}
type OnlyTrying {}

fn tell(message: Str) { Log.line("weave: {system.unquoted_line(message)}") }

fn complain(exit_code: u8, message: Str) -> u8 {
  tell(message)
  exit_code
}

// What to print, and the weavers' instructions.
fn write_up(cloth: loom.Cloth, supplies: Supplies, names: gallery.Names) -> (Text, Text) {
  summary = report.summary(cloth)
  steps = instructions.write(cloth, names.close_ups)
  (summary.for_buyer(supplies), "{summary.for_weavers()}\n{steps}")
}

// The weavers' instructions are the same whatever the supplies, so they can't give away a price, a
// cost or a stock. The pictures are drawn from the cloth alone.
pub proof fn supplies_are_kept_from_weavers(
  cloth: loom.Cloth,
  names: gallery.Names,
  some_supplies: Supplies,
  others: Supplies,
) {
  claim if write_up(cloth, some_supplies, names) returns first {
    if write_up(cloth, others, names) returns second { first.1 == second.1 }
  }
}

// Of the names in a folder, those that could pass for a close-up, but weren't saved with the cloth.
fn leftovers(listed: [Text], saved: [Text]) -> List<Text> {
  // Each close-up in the folder was saved or is a leftover, and never both.
  claim every name in listed {
    if name.starts_with("strip-") and name.ends_with(".png") { result.has(name) != saved.has(name) }
  }

  claim every name in result { listed.has(name) }

  listed
    .filter(name => name.starts_with("strip-") and name.ends_with(".png") and not saved.has(name))
    .sorted_by(name => system.raw_name_bytes(name))
}

// A disk that ignores capitals may go on listing a file under those that it had before it was
// saved.
fn name_as_listed(saved: Str, listed: [Text], folder: Path) -> Text? {
  if listed.has(saved) { return saved }
  alike = listed.filter(name => unicode.name_key(name) == unicode.name_key(saved))
  if alike.size == 1 { return alike[0] }

  // Some disks only ignore some letters' capitals. A link to the file isn't the file.
  opened = io.Folder.open_to_read(folder)
  file = try opened.stat(saved)
  alike.first_where(name => opened.stat(name) is some(other) and other.is_same_file(file))
}

// What to tell the user about the other close-ups in the folder, a line each.
fn leftover_notes(names: gallery.Names, folder: Path) -> List<Text> {
  listed = io.list_names(folder)
  saved = names.all().filter_map(name => name_as_listed(name, listed, folder))
  leftovers(listed, saved).map(name => "{name} isn't part of this cloth")
}

// The weavers get the whole folder, so they could read the supplies in a design that's kept there.
fn privacy_note(design_file: Path, folder: Path) -> Text? {
  is_inside = io.is_within(design_file, folder) catch e {
    return "can't tell whether the design is in the weavers' folder: {e.unquoted()}"
  }

  if not is_inside { return none }
  "the design has your prices, so take it out of the folder before the weavers get it"
}

// Runs take turns, if the disk has locks. Locking a folder takes the right to list it, so without
// that they lock a file in it, unless that's another user's.
fn wait_for_turn(folder: Path) -> io.Lock? {
  {
    io.lock("{folder}/") catch io.Error { reason: :denied, .. } { io.lock("{folder}/.weave-lock") }
  } catch io.Error { reason: :unsupported | :denied, .. } {
    none
  }
}

// Makes the folder, and fails if a file can't be saved there or would replace the design. It
// changes none of the folder's files.
fn prepare_folder(names: gallery.Names, folder: Path, design_file: Path) {
  io.make_folders(folder)
  files: List<Text> = [sheet_name] + names.all()
  for name in files {
    if io.is_same_file("{folder}/{name}", design_file) { fail WouldReplaceDesign {} }
  }

  // A save that's given up leaves the file as it was.
  for name in files {
    io.save_with("{folder}/{name}", fill: _ => fail OnlyTrying {}) catch OnlyTrying(_) {}
  }
}

// Saves the pictures and the instructions in the folder, unless one would replace the design.
// Returns the notes on leftovers, which it looks for before another run can save there.
fn save_all(
  names: gallery.Names,
  drawn: gallery.Pictures,
  sheet: Str,
  folder: Path,
  design_file: Path,
) -> List<Text> {
  // The folder may have been removed, or the design moved into it, while the pictures were drawn.
  prepare_folder(names, folder, design_file)
  sheet_file: Path = "{folder}/{sheet_name}"
  _lock = wait_for_turn(folder)

  // In this order, a run that stops partway never leaves instructions beside another's pictures.
  io.save(sheet_file, unfinished_note)
  io.save("{folder}/{drawn.cloth.name}", drawn.cloth.contents)
  for file in drawn.close_ups { io.save("{folder}/{file.name}", file.contents) }
  io.save(sheet_file, sheet)

  leftover_notes(names, folder) catch e { ["can't look for leftovers in {e.unquoted()}"] }
}

fn main() -> u8 {
  // Nobody waits for a picture only to hear of a mistake in the design, which is exit code 1.
  claim if result == 1 { png.encode never called }

  // Nor to hear that the folder can't be used, though a mistake comes first and makes no folder.
  claim before png.encode {
    io.make_folders returned _ and io.is_same_file returned false
  }

  claim if result == 1 { io.make_folders never called }

  options = cli.read<Options>("weave") catch e { return cli.report(e) }
  source = io.read_text(options.design.path()) catch e { return complain(2, e.unquoted()) }
  Design { cloth, supplies } = design.parse(source) catch e {
    return complain(1, "{options.design}:{e.line}:{e.column}: {e.message}")
  }

  if not gallery.fits(cloth, options.zoom) {
    return complain(1, "the picture would be too large for a PNG file")
  }

  names = gallery.names_for(cloth)
  (summary, sheet) = write_up(cloth, supplies, names) catch e {
    return match e {
      wording.TooMuch(_) => complain(1, "a count, a cost or a length in cm would be over 10^18")
      report.NoSupply(lack) => {
        for yarn in lack.yarns { tell("{yarn} needs a supply, since another yarn has one") }
        1
      }
    }
  }

  var notes = {
    prepare_folder(names, options.folder.path(), options.design.path())
    drawn = gallery.draw(cloth, options.zoom, names)
    save_all(names, drawn, sheet, options.folder.path(), options.design.path())
  } catch e {
    return match e {
      WouldReplaceDesign(_) =>
        complain(2, "the design would be overwritten, so choose another folder")
      io.Error(problem) => complain(2, "can't save {problem.unquoted()}")
    }
  }

  if not supplies.is_empty()
      and privacy_note(options.design.path(), options.folder.path()) is some(note) {
    notes.push(note)
  }

  // A run that fails gives no notes, so the summary has to be out first.
  Console.print(summary.trim_end())
  if Stdout.flush() is :failed(_) {
    return io.report(101, "The program couldn't write its standard output.")
  }

  for note in report.drift_notes(cloth) + notes { tell(note) }
  0
}
