// Naming the close-ups in the folder that aren't part of the cloth.
import io
import server/scenarios {
  CommandResult, main_host, read_file, read_file_bytes, run_command, write_file,
}
import ./designs { check, strips_named }
import ./machine { files_in_out, named_close_up, on_machine, told, weave_into_out }

// The design in README.md.
const zigzag = """
  yarn indigo = #1b2559
  yarn gold = #e3aa2e
  let twill = [1 2] [2 3] [3 4] [1 4]
  strip zigzag \{
    warp = mirror(gold*2 indigo*22)
    threading = point(1..4)
    weft = gold*24 indigo*24
    lifts = twill
    longest_span = 3
  }
  cloth \{
    strips = (zigzag zigzag@24)*4
    length = 30 cm
    threads_per_cm = 16
    passes_per_cm = 16
  }
  """

const zigzag_summary = """
  CLOTH
    8 pieces, sewn side by side
    24.0 cm wide, 384 threads
    30.0 cm long, 480 passes

  YARN, with 10% take-up, and 50 cm of loom waste on each warp
    yarn       threads  passes      warp      weft    in all
    indigo         352   1,920  138.16 m   63.36 m  201.52 m
    gold            32   1,920   12.56 m   63.36 m   75.92 m
    all yarns      384   3,840  150.72 m  126.72 m  277.44 m

  LOOSE SPANS
    zigzag: none longer than 3

  """

// The simulated disk that ignores capitals doesn't know that Ẹ is one, as some real ones don't.
const strip_names: [Str] = ["band", "Band", "BAND", "ètù", "Ètù", "bẹ", "Bẹ", "BẸ"]

const own_files: [Str] = [
  "strip-photo.png",
  "strip-.png",
  "strip-band-2.png",
  "strip-e\u{300}tu\u{300}.png",
  "Strip-band.png",
  "strip-band.PNG",
  "strip-band.png.txt",
  "old/strip-band.png",
]

type Pick = Int where 0 <= it < 8
type Picks = List<Pick> where 1 <= it.size <= 4
type Runs = List<Picks> where it.size <= 4

fn leftover_lines(names: [Str]) -> Text {
  told(names.map(name => "{name} isn't part of this cloth"))
}

// Weaves these strips into out, and tells what was saved there by what the files hold.
fn check_next_run(strips: [Str]) {
  earlier = files_in_out().keys()
  for name in earlier { write_file("out/{name}", "untouched") }
  result = weave_into_out(strips_named(strips))
  expect result.exit_code == 0

  // Unlike read_file_bytes, io.read finds a file that the disk keeps under its old capitals.
  for at, strip in strips {
    expect named_close_up(strip) is some(name) and io.read("out/{name}").be32(16) == 12 * (at + 1)
  }

  files = files_in_out()
  untouched = files.keys().filter(name => files.get(name) == "untouched".bytes)
  expect earlier.all(name => files.has(name))
  expect files.size - untouched.size == strips.size + 2

  leftovers = untouched.filter(name => name.starts_with("strip-") and name.ends_with(".png"))
  expect result.stderr == leftover_lines(leftovers.sorted().map(name => name[..]))
}

test "a renamed strip's old close-up is named as a leftover, unless the run fails" with scenarios {
  on_machine(() => {
    expect weave_into_out(zigzag) == CommandResult { stdout: zigzag_summary }
    old_close_up = read_file_bytes("out/strip-zigzag.png")

    chevron = zigzag.replace("zigzag", "chevron")
    renamed = CommandResult {
      stdout: zigzag_summary.replace("zigzag", "chevron"),
      stderr: "weave: strip-zigzag.png isn't part of this cloth\n",
    }

    expect weave_into_out(chevron) == renamed
    expect weave_into_out(chevron.replace("gold*24", "gould*24")) == CommandResult {
      exit_code: 1,
      stderr: "weave: next.weave:7:10: gould isn't defined above this line\n",
    }

    expect weave_into_out(chevron) == renamed
    expect read_file_bytes("out/strip-zigzag.png") == old_close_up
  })
}

test "a dropped strip's numbered close-up and the owner's own picture are leftovers"
    with scenarios {
  on_machine(() => {
    write_file("out/strip-photo.png", "my own file\n")
    write_file("out/strip-notes.txt", "my own notes\n")
    both = strips_named(["Band", "band"])
    expect weave_into_out(both).stderr == leftover_lines(["strip-photo.png"])
    expect weave_into_out(both.replace("= Band band", "= band band")).stderr
      == leftover_lines(["strip-Band.png", "strip-band-2.png", "strip-photo.png"])
    expect read_file("out/strip-photo.png") == "my own file\n"
  })
}

test "Band renamed to band is only a leftover on a disk that keeps them apart" with scenarios {
  ignores_case = each(false, true)
  on_machine(() => {
    main_host().edit_disk(disk => { disk.ignores_case = ignores_case })
    expect weave_into_out(strips_named(["Band"])).exit_code == 0
    expect weave_into_out(strips_named(["band"])).stderr
      == if ignores_case { "" } else { leftover_lines(["strip-Band.png"]) }
  })
}

test "a disk that only ignores some capitals can hold a leftover with the same letters"
    with scenarios {
  on_machine(() => {
    main_host().edit_disk(disk => { disk.ignores_case = true })
    for name in ["BẸ", "Bẹ"] { write_file("out/strip-{name}.png", "") }
    expect weave_into_out(strips_named(["bẹ"])).stderr == leftover_lines(["strip-BẸ.png"])
  })
}

test "each close-up in a folder that's used again is a strip's or a leftover" (
  runs: Runs,
  own: List<Pick>,
  ignores_case: Bool,
) with scenarios {
  on_machine(() => {
    main_host().edit_disk(disk => { disk.ignores_case = ignores_case })

    // After write_file under other capitals, `disk.files` would disagree with the disk's listing.
    io.make_folders("out/old")
    for pick in own {
      io.Folder.open_to_edit("out").save(own_files[pick], "my own")
    }

    for picks in runs {
      check_next_run(Set.of(picks).keys().map(pick => strip_names[pick]))
    }
  })
}

test "a run that can't save names no leftovers" with scenarios {
  on_machine(() => {
    write_file("check.weave", check)
    write_file("out/strip-old.png", "")
    write_file("out/strip-check.png/in-the-way", "")
    expect run_command("check.weave out").stderr
      == "weave: can't save out/strip-check.png: it's a folder\n"
  })
}

test "whatever fails, a run names its leftovers only if it succeeds, and keeps them"
    with scenarios {
  on_machine(() => {
    write_file("check.weave", check)
    write_file("out/strip-old.png", "old")
    result = simulate(() => run_command("check.weave out --zoom 1"))
    if result.exit_code == 0 {
      expect result.stderr == leftover_lines(["strip-old.png"])
        or (result.stderr.starts_with("weave: can't look for") and result.stderr.lines().size == 1)
    }

    expect result.exit_code == 0 or not result.stderr.contains("strip-old.png")
    expect read_file("out/strip-old.png") == "old"
  })
}

test "of two runs at once, just the later names the other's close-up" with scenarios {
  on_machine(() => {
    for name in ["a", "b"] { write_file("{name}.weave", strips_named([name])) }
    runs = ["a", "b"].map(name => scenarios.start_command("{name}.weave out --zoom 1"))
    expect runs.all(run => run.wait_for_exit(10s) == 0)
    expect runs.map(run => run.stderr())
      == if named_close_up("a") is none {
        ["", leftover_lines(["strip-a.png"])]
      } else {
        [leftover_lines(["strip-b.png"]), ""]
      }
  })
}
