// The names of the close-ups, when two strips' names differ only in capitals.
import server/scenarios { main_host, read_file_bytes, run_command, write_file }
import ./designs { strips_named }
import ./machine { named_close_up, on_machine, weave_into_out }

// How many threads wide the strip in a close-up is.
fn threads_in(file_name: Str) -> Int? { Int(try read_file_bytes("out/{file_name}")?.be32(16)) / 12 }

test "Band and band each keep their close-up on a disk that ignores capitals" with scenarios {
  on_machine(() => {
    main_host().edit_disk(disk => { disk.ignores_case = true })
    write_file("two.weave", strips_named(["Band", "band"]))
    expect run_command("two.weave out").exit_code == 0
    expect threads_in("strip-Band.png") == 1
    expect threads_in("strip-band-2.png") == 2
  })
}

test "a close-up is numbered only if its name is taken, whatever the disk" with scenarios {
  ignores_case = each(false, true)
  on_machine(() => {
    main_host().edit_disk(disk => { disk.ignores_case = ignores_case })
    write_file("six.weave", strips_named(["ètù", "band", "Ètù", "etu", "ÈTÙ", "band2"]))
    expect run_command("six.weave out").exit_code == 0
    for at, name in ["ètù", "band", "Ètù-2", "etu", "ÈTÙ-3", "band2"] {
      expect threads_in("strip-{name}.png") == at + 1
    }
  })
}

test "the instructions say which strip a numbered close-up shows" with scenarios {
  on_machine(() => {
    expect weave_into_out(strips_named(["Band", "band"])).exit_code == 0
    expect named_close_up("Band") == "strip-Band.png"
    expect named_close_up("band") == "strip-band-2.png"
  })
}
