// The command. This is the only module that reads or writes files.
import cli
import io
import system
import unicode
import ./close_up
import ./design
import ./instructions
import ./loom
import ./picture
import ./report

// Weaves the cloth that DESIGN describes, saves its pictures and instructions in FOLDER, and prints
// its size, its yarn and its loose spans.
data Options {
  design: cli.File,
  folder: cli.File,
  zoom: loom.Count?,  // how many pixels wide to draw each crossing
}

Options is cli.Cli { design as "DESIGN", folder as "FOLDER" }

// A file's name and its contents.
type Output = (Text, List<u8>)

type WouldReplaceDesign {}

fn complain(exit_code: u8, message: Str) -> u8 {
  io.report(exit_code, "weave: {system.unquoted_line(message)}")
}

fn pictures(cloth: loom.Cloth, zoom: loom.Count?) -> List<Output> {
  // After the cloth comes a close-up of each strip, under that strip's own name.
  claim if succeeds {
    result.size == 1 + cloth.strips().size
      and result[0].0 == "cloth.png"
      and result[0].1 == picture.draw(cloth, zoom)
      and every at, strip in cloth.strips() {
        result[1 + at].0 == "strip-{strip.name}.png"
          and result[1 + at].1 == close_up.draw(strip, cloth.yarns)
      }
  }

  // No picture replaces another, even on a disk that ignores capitals.
  claim if succeeds { result.all_distinct(file => unicode.name_key(file.0)) }

  var files: List<Output> = [("cloth.png", picture.draw(cloth, zoom))]
  for strip in cloth.strips() {
    files.push(("strip-{strip.name}.png", close_up.draw(strip, cloth.yarns)))
  }

  files
}

// Saves each file in the folder, unless one of them would replace the design.
fn save_all(files: [Output], folder: Path, design_file: Path) {
  io.make_folders(folder)
  for (name, _) in files {
    if io.is_same_file("{folder}/{name}", design_file) { fail WouldReplaceDesign {} }
  }

  for (name, contents) in files { io.save("{folder}/{name}", contents) }
}

fn main() -> u8 {
  options = cli.read<Options>("weave") catch e { return cli.report(e) }
  source = io.read_text(options.design.path()) catch e { return complain(2, e.unquoted()) }
  cloth = design.parse(source) catch e {
    return complain(1, "{options.design}:{e.line}:{e.column}: {e.message}")
  }

  var files = pictures(cloth, options.zoom) catch picture.TooLarge(_) {
    return complain(1, "the picture would be too large for a PNG file")
  }

  summary = report.summary(cloth)
  sheet = summary + "\n" + instructions.write(cloth)
  files.push(("instructions.txt", sheet.into_bytes()))
  save_all(files, options.folder.path(), options.design.path()) catch e {
    return match e {
      WouldReplaceDesign(_) =>
        complain(2, "the design would be overwritten, so choose another folder")
      io.Error(problem) => complain(2, "can't save {problem.unquoted()}")
    }
  }

  Console.print(summary.trim_end())
  0
}
