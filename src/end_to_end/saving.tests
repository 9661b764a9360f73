// Saving the weavers' folder: what stops it, a failing disk, and two runs at once.
import file_details
import io
import server/scenarios {
  CommandResult, check_concurrent, main_host, read_file, read_file_bytes, run_command, write_file,
}
import ./designs { check, strips_named }
import ./machine { on_machine }

// The folder out has been used for check.weave, and each file of revised.weave would differ.
fn with_revision(scene: fn()) {
  on_machine(() => {
    write_file("check.weave", check)
    write_file("revised.weave", check.replace("cream*2", "cream*3"))
    for command in ["check.weave old", "revised.weave new", "check.weave out"] {
      expect run_command("{command} --zoom 1").exit_code == 0
    }

    scene()
  })
}

fn out_matches(folder: Str) -> Bool {
  ["cloth.png", "strip-check.png", "instructions.txt"].all(
    name => read_file_bytes("out/{name}") == read_file_bytes("{folder}/{name}")
  )
}

test "the design is never overwritten, and then nothing is saved" with scenarios {
  outputs = ["cloth.png", "strip-check.png", "instructions.txt"]
  design_name = outputs[each(0..3)]
  on_machine(() => {
    write_file(design_name, check)
    expect run_command("{design_name} .") == CommandResult {
      exit_code: 2,
      stderr: "weave: the design would be overwritten, so choose another folder\n",
    }

    expect read_file(design_name) == check
    expect outputs.all(name => name == design_name or read_file_bytes(name) is none)
  })
}

test "a file that can't be saved is reported" with scenarios {
  name = each("cloth.png", "strip-check.png", "instructions.txt")
  on_machine(() => {
    write_file("check.weave", check)
    write_file("out/{name}/in-the-way", "")
    expect run_command("check.weave out")
      == CommandResult { exit_code: 2, stderr: "weave: can't save out/{name}: it's a folder\n" }
  })
}

test "a folder that can't be written in is reported" with scenarios {
  on_machine(() => {
    write_file("check.weave", check)
    io.make_folders("out")
    file_details.chmod("out", 0o500)
    expect run_command("check.weave out") == CommandResult {
      exit_code: 2,
      stderr: "weave: can't save out/instructions.txt: access is denied\n",
    }
  })
}

test "a save that fails partway leaves no old instructions beside a new picture" with scenarios {
  on_machine(() => {
    write_file("check.weave", check)
    expect run_command("check.weave out").exit_code == 0
    (old_picture, old_sheet) = (read_file_bytes("out/cloth.png"), read_file("out/instructions.txt"))
    write_file("new.weave", strips_named(["band"]))

    // There's room for the cloth's one pixel, but not for the close-up.
    main_host().edit_disk(disk => { disk.max_file_size = 100 })
    expect run_command("new.weave out --zoom 1").exit_code == 2
    expect read_file_bytes("out/cloth.png") != old_picture
    expect read_file("out/instructions.txt") != old_sheet
  })
}

test "whatever fails, instructions are only found beside their own pictures" with scenarios {
  with_revision(() => {
    result = simulate(() => run_command("revised.weave out --zoom 1"))
    if result.exit_code == 0 { expect out_matches("new") }
    expect out_matches("old")
      or out_matches("new")
      or read_file("out/instructions.txt") is some(note) and note.starts_with("UNFINISHED")

    expect run_command("revised.weave out --zoom 1").exit_code == 0 and out_matches("new")
  })
}

test "two runs into one folder act as if one came after the other" with scenarios {
  with_revision(() => check_concurrent("revised.weave out --zoom 1", "check.weave out --zoom 2"))
}

test "a disk with no locks can still be saved to" with scenarios {
  with_revision(() => {
    main_host().edit_disk(disk => { disk.has_flock = false })
    expect run_command("revised.weave out --zoom 1").exit_code == 0 and out_matches("new")
  })
}

test "a folder that can't be listed is saved to, and a line says so" with scenarios {
  with_revision(() => {
    write_file("out/strip-old.png", "")
    file_details.chmod("out", 0o300)
    result = run_command("revised.weave out --zoom 1")
    expect result.stderr == "weave: can't look for leftovers in out: access is denied\n"
    expect result.exit_code == 0 and out_matches("new")
  })
}

test "two runs into a folder that can't be listed still take turns" with scenarios {
  with_revision(() => {
    file_details.chmod("out", 0o300)
    check_concurrent("revised.weave out --zoom 1", "check.weave out --zoom 2")
  })
}

test "another user's lock file doesn't stop a run" with scenarios {
  with_revision(() => {
    file_details.chmod("out", 0o300)
    main_host().edit_disk(disk => { disk.denied = ["out/.weave-lock"] })
    expect run_command("revised.weave out --zoom 1").exit_code == 0 and out_matches("new")
  })
}
