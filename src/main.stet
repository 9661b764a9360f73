// The command. This is the only module that reads or writes files.
import cli
import io
import system
import unicode
import ./close_up
import ./design
import ./instructions
import ./loom
import ./picture
import ./report

const sheet_name = "instructions.txt"
const unfinished_note = "UNFINISHED: not all of this folder's files were saved. Run weave again.\n"

// Weaves the cloth that DESIGN describes, saves its pictures and instructions in FOLDER, and prints
// its size, its yarn and its loose spans.
data Options {
  design: cli.File,
  folder: cli.File,
  zoom: loom.Count?,  // how many pixels to give the shorter side of a crossing
}

Options is cli.Cli { design as "DESIGN", folder as "FOLDER" }

// A file's name and its contents.
type Output = (Text, List<u8>)

type WouldReplaceDesign {}

fn complain(exit_code: u8, message: Str) -> u8 {
  io.report(exit_code, "weave: {system.unquoted_line(message)}")
}

fn pictures(cloth: loom.Cloth, zoom: loom.Count?) -> List<Output> {
  // After the cloth comes a close-up of each strip, under that strip's own name.
  claim if succeeds {
    result.size == 1 + cloth.strips().size
      and result[0].0 == "cloth.png"
      and result[0].1 == picture.draw(cloth, zoom)
      and every at, strip in cloth.strips() {
        is_named_for(result[1 + at].0, strip.name, result[..1 + at])
          and result[1 + at].1 == close_up.draw(strip, cloth.yarns)
      }
  }

  // No picture replaces another, even on a disk that ignores capitals.
  claim if succeeds { result.all_distinct(file => unicode.name_key(file.0)) }

  var files: List<Output> = [("cloth.png", picture.draw(cloth, zoom))]
  for strip in cloth.strips() {
    files.push((close_up_name(strip.name, files), close_up.draw(strip, cloth.yarns)))
  }

  files
}

// A close-up gets a number only if its plain name is taken, as that of `band` is by `Band`.
spec fn is_named_for(file_name: Str, strip_name: Str, earlier: [Output]) -> Bool {
  plain = "strip-{strip_name}.png"
  is_taken = plain.size <= Size.max_items()  // A proof's text has no limit, but name_key's does.
    and any file in earlier { unicode.name_key(file.0) == unicode.name_key(plain) }
  if is_taken { file_name.starts_with("strip-{strip_name}-") } else { file_name == plain }
}

// The number follows a hyphen, which can't be part of a strip's name.
fn close_up_name(strip_name: Str, earlier: [Output]) -> Text {
  claim is_named_for(result, strip_name, earlier)
  claim every file in earlier { unicode.name_key(file.0) != unicode.name_key(result) }

  var name = "strip-{strip_name}.png", number = 1
  while earlier.any(file => unicode.name_key(file.0) == unicode.name_key(name)) {
    number += 1
    name = "strip-{strip_name}-{number}.png"
  }

  name
}

// Saves the pictures and the instructions in the folder, unless one would replace the design.
fn save_all(drawn: [Output], sheet: Str, folder: Path, design_file: Path) {
  io.make_folders(folder)
  sheet_file: Path = "{folder}/{sheet_name}"
  for name in drawn.map(file => file.0) + [sheet_name] {
    if io.is_same_file("{folder}/{name}", design_file) { fail WouldReplaceDesign {} }
  }

  // Runs take turns, if the disk has locks.
  _lock: io.Lock? = io.lock("{folder}/") catch io.Error { reason: :unsupported, .. } { none }

  // In this order, a run that stops partway never leaves instructions beside another's pictures.
  io.save(sheet_file, unfinished_note)
  for (name, contents) in drawn { io.save("{folder}/{name}", contents) }
  io.save(sheet_file, sheet)
}

fn main() -> u8 {
  options = cli.read<Options>("weave") catch e { return cli.report(e) }
  source = io.read_text(options.design.path()) catch e { return complain(2, e.unquoted()) }
  cloth = design.parse(source) catch e {
    return complain(1, "{options.design}:{e.line}:{e.column}: {e.message}")
  }

  drawn = pictures(cloth, options.zoom) catch picture.TooLarge(_) {
    return complain(1, "the picture would be too large for a PNG file")
  }

  summary = report.summary(cloth)
  sheet = summary + "\n" + instructions.write(cloth)
  save_all(drawn, sheet, options.folder.path(), options.design.path()) catch e {
    return match e {
      WouldReplaceDesign(_) =>
        complain(2, "the design would be overwritten, so choose another folder")
      io.Error(problem) => complain(2, "can't save {problem.unquoted()}")
    }
  }

  Console.print(summary.trim_end())
  0
}
