// The notes on strips whose weft and lifts drift apart.
import server/scenarios { read_file, run_command, write_file }
import ./designs { Draft, Strip, Supply }
import ./machine { on_machine, weave_into_out }

fn strip_with_counts(name: Str, wefts: Int, lifts: Int) -> Strip {
  Strip { name, weft: "indigo*{wefts}", lifts: "1*{lifts}" }
}

test "each strip that drifts is named once, in the cloth's order, and only on standard error"
    with scenarios {
  strips = [
    strip_with_counts("short", 4, 6),
    strip_with_counts("unused", 3, 2),
    strip_with_counts("even", 6, 2),
    strip_with_counts("long", 1006, 12),
    strip_with_counts("few", 2, 6),
  ]
  on_machine(() => {
    result = weave_into_out(Draft { strips, layout: "even long@3 few short long" }.source())
    expect result.exit_code == 0 and not result.stdout.contains("drift")
    expect read_file("out/instructions.txt") is some(sheet) and not sheet.contains("drift")
    expect result.stderr == """
      weave: long has 1,006 passes of weft and 12 of lifts, so they drift apart
      weave: short has 4 passes of weft and 6 of lifts, so they drift apart

      """
  })
}

test "a drift comes before the other notes, and only in a run that succeeds" with scenarios {
  supplies = [Supply { yarn: "indigo", cone: "1 m", price: 1 }]
  source = Draft { strips: [strip_with_counts("band", 2, 3)], supplies, layout: "band" }.source()
  on_machine(() => {
    write_file("out/next.weave", source)
    write_file("out/strip-old.png", "")
    expect run_command("out/next.weave out --zoom 1").stderr == """
      weave: band has 2 passes of weft and 3 of lifts, so they drift apart
      weave: strip-old.png isn't part of this cloth
      weave: the design has your prices, so take it out of the folder before the weavers get it

      """

    result = simulate(() => run_command("out/next.weave out --zoom 1"))
    expect result.exit_code == 0 or not result.stderr.contains("drift")
  })
}
