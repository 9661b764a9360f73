// The command line and the exit codes. Each other subject has its own file in end_to_end/.
import server/scenarios { CommandResult, read_file, read_file_bytes, run_command, write_file }
import ./end_to_end/designs { check, meter_of }
import ./end_to_end/machine { expect_mistakes, expect_printed, on_machine }

const check_summary = """
  CLOTH
    3 pieces, sewn side by side
    9.0 cm wide, 36 threads
    10.0 cm long, 20 passes

  YARN, with 10% take-up, and 50 cm of loom waste on each warp
    yarn       threads  passes    warp    weft   in all
    indigo          24      32  6.64 m  1.06 m   7.70 m
    cream           12      28  3.32 m  0.93 m   4.25 m
    all yarns       36      60  9.96 m  1.99 m  11.95 m

  LOOSE SPANS
    check: none longer than 5

  """

test "a design is woven" with scenarios {
  on_machine(() => {
    write_file("check.weave", check)
    expect run_command("check.weave out") == CommandResult { stdout: check_summary }
    expect read_file_bytes("out/strip-check.png") is some(file) and file[1..4] == "PNG".bytes
    expect read_file("out/instructions.txt") is some(sheet)
      and sheet.starts_with(check_summary + "\nWEAVING\n")
  })
}

test "a design whose sequences are built up, and whose accents are typed in two ways"
    with scenarios {
  source = """
    yarn ẹ̀tù = #1b2559
    yarn gold = #e3aa2e
    let edge = gold*2 e\u{300}\u{323}tu\u{300}*3
    strip band \{
      warp = pivot(edge) reverse(edge) fill(edge, 7)
      threading = fill(4..1, 21)
      weft = interleave(edge gold, ẹ̀tù)
      lifts = [1 2] [2 3] [3 4] [1 4]
    }
    cloth \{
      strips = pivot(band band@4)@-1
      length = 30 passes
      threads_per_cm = 10
      passes_per_cm = 10
      copies = 2
    }
    """
  expect_printed(source, """
    CLOTH
      3 pieces, sewn side by side
      6.3 cm wide, 63 threads
      3.0 cm long, 30 passes

    ORDER
      2 cloths, 6 pieces
      band warp 1: 0.74 m, for 4 band@-1 + 2 band@3

    YARN, with 10% take-up, and 50 cm of loom waste on each warp
      yarn       threads  passes     warp    weft   in all
      ẹ̀tù             66     136   8.14 m  3.16 m  11.30 m
      gold            60      44   7.40 m  1.02 m   8.42 m
      all yarns      126     180  15.54 m  4.18 m  19.72 m

    LOOSE SPANS
      band: none longer than 5

    """)
}

test "the zoom sets the picture's size" with scenarios {
  on_machine(() => {
    write_file("check.weave", check)
    expect run_command("check.weave out --zoom 3").exit_code == 0
    expect read_file_bytes("out/cloth.png") is some(file)
      and file.be32(16) == 108
      and file.be32(20) == 120
    expect run_command("check.weave out --zoom 0").exit_code == 2
    expect run_command("check.weave out --zoom 2000000000") == CommandResult {
      exit_code: 1,
      stderr: "weave: the picture would be too large for a PNG file\n",
    }
  })
}

test "a mistake in the design exits with 1, and other trouble with 2" with scenarios {
  on_machine(() => {
    write_file("check.weave", check)
    write_file("typo.weave", check.replace("cream*2", "crem*2"))
    expect run_command("typo.weave out") == CommandResult {
      exit_code: 1,
      stderr: "weave: typo.weave:4:26: crem isn't defined above this line\n",
    }

    expect run_command("lost.weave out")
      == CommandResult { exit_code: 2, stderr: "weave: lost.weave: no such file or folder\n" }
    expect run_command("check.weave").exit_code == 2
    expect run_command("check.weave typo.weave").exit_code == 2
    expect read_file("out/instructions.txt") is none
  })
}

test "a miscounted warp and a missing setting are reported where their block begins"
    with scenarios {
  source = meter_of("ground", ["copies = 2"])
  advice = "one has to go into the other exactly, so recount them or use fill"
  expect_mistakes(source.replace("indigo*20", "indigo*19 gold*2"), [
    "next.weave:4:1: ground has a warp of 21 and a threading of 2: {advice}",
  ])

  // Of two that are missing, just the first is named.
  expect_mistakes(source.replace("threads_per_cm = 10\npasses_per_cm = 10\n", ""), [
    "next.weave:16:1: the cloth has no threads_per_cm",
  ])
}
