// The command line and the exit codes. Each other subject has its own file in end_to_end/.
import server/scenarios { CommandResult, read_file, read_file_bytes, run_command, write_file }
import ./end_to_end/designs { check }
import ./end_to_end/machine { on_machine }

const check_summary = """
  CLOTH
    3 pieces, sewn side by side
    9.0 cm wide, 36 threads
    10.0 cm long, 20 passes

  YARN, with 10% take-up, and 50 cm of loom waste on each warp
    yarn       threads  passes    warp    weft   in all
    indigo          24      32  6.64 m  1.06 m   7.70 m
    cream           12      28  3.32 m  0.93 m   4.25 m
    all yarns       36      60  9.96 m  1.99 m  11.95 m

  LOOSE SPANS
    check: none longer than 5

  """

test "a design is woven" with scenarios {
  on_machine(() => {
    write_file("check.weave", check)
    expect run_command("check.weave out") == CommandResult { stdout: check_summary }
    expect read_file_bytes("out/strip-check.png") is some(file) and file[1..4] == "PNG".bytes
    expect read_file("out/instructions.txt") is some(sheet)
      and sheet.starts_with(check_summary + "\nWEAVING\n")
  })
}

test "the zoom sets the picture's size" with scenarios {
  on_machine(() => {
    write_file("check.weave", check)
    expect run_command("check.weave out --zoom 3").exit_code == 0
    expect read_file_bytes("out/cloth.png") is some(file)
      and file.be32(16) == 108
      and file.be32(20) == 120
    expect run_command("check.weave out --zoom 0").exit_code == 2
    expect run_command("check.weave out --zoom 2000000000") == CommandResult {
      exit_code: 1,
      stderr: "weave: the picture would be too large for a PNG file\n",
    }
  })
}

test "a mistake in the design exits with 1, and other trouble with 2" with scenarios {
  on_machine(() => {
    write_file("check.weave", check)
    write_file("typo.weave", check.replace("cream*2", "crem*2"))
    expect run_command("typo.weave out") == CommandResult {
      exit_code: 1,
      stderr: "weave: typo.weave:4:26: crem isn't defined above this line\n",
    }

    expect run_command("lost.weave out")
      == CommandResult { exit_code: 2, stderr: "weave: lost.weave: no such file or folder\n" }
    expect run_command("check.weave").exit_code == 2
    expect run_command("check.weave typo.weave").exit_code == 2
    expect read_file("out/instructions.txt") is none
  })
}
