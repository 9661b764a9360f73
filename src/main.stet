// The command. It reads the design, has the cloth worked out and saved, and reports how that went.
import cli
import io
import system
import ./design { Design }
import ./gallery
import ./loom
import ./papers { Papers }
import ./png
import ./report
import ./weavers_folder
import ./wording

// Nothing is ever removed or renamed, since a file may be the user's own.
claim never uses files except [files.read, io.make_folders, io.lock, io.save, io.save_with]

// Weaves the cloth that DESIGN describes, saves its pictures and instructions in FOLDER, and prints
// its size, its order's warps, its yarn, what to buy and its loose spans.
data Options {
  design: cli.File,
  folder: cli.File,
  zoom: loom.Count?,  // how many pixels to give the shorter side of a crossing
}

Options is cli.Cli { design as "DESIGN", folder as "FOLDER" }

fn tell(message: Str) { Log.line("weave: {system.unquoted_line(message)}") }

fn complain(exit_code: u8, message: Str) -> u8 {
  tell(message)
  exit_code
}

fn main() -> u8 {
  // Nobody waits for a picture only to hear of a mistake in the design, which is exit code 1.
  claim if result == 1 { png.encode never called }

  // Nor to hear that the folder can't be used, though a mistake comes first and makes no folder.
  claim before png.encode {
    io.make_folders returned _ and io.is_same_file returned false
  }

  claim if result == 1 { io.make_folders never called }

  options = cli.read<Options>("weave") catch e { return cli.report(e) }
  source = io.read_text(options.design.path()) catch e { return complain(2, e.unquoted()) }
  Design { cloth, supplies } = design.parse(source) catch e {
    return complain(1, "{options.design}:{e.line}:{e.column}: {e.message}")
  }

  if not gallery.fits(cloth, options.zoom) {
    return complain(1, "the picture would be too large for a PNG file")
  }

  names = gallery.names_for(cloth)
  Papers { for_buyer, for_weavers } = papers.write_up(cloth, supplies, names) catch e {
    return match e {
      wording.TooMuch(_) => complain(1, "a count, a cost or a length in cm would be over 10^18")
      report.NoSupply(lack) => {
        for yarn in lack.yarns { tell("{yarn} needs a supply, since another yarn has one") }
        1
      }
    }
  }

  var notes = {
    folder = weavers_folder.prepare(options.folder.path(), options.design.path(), names)
    folder.save(gallery.draw(cloth, options.zoom, names), for_weavers)
  } catch e {
    return match e {
      weavers_folder.WouldReplaceDesign(_) =>
        complain(2, "the design would be overwritten, so choose another folder")
      io.Error(problem) => complain(2, "can't save {problem.unquoted()}")
    }
  }

  if not supplies.is_empty()
      and weavers_folder.privacy_note(options.folder.path(), options.design.path()) is some(note) {
    notes.push(note)
  }

  // A run that fails gives no notes, so the summary has to be out first.
  Console.print(for_buyer.trim_end())
  if Stdout.flush() is :failed(_) {
    return io.report(101, "The program couldn't write its standard output.")
  }

  for note in report.drift_notes(cloth) + notes { tell(note) }
  0
}
