// The warnings of loose spans, and the lines that give each mark's passes.
import server/scenarios { read_file }
import ./designs { Draft, Strip }
import ./machine { expect_printed, on_machine, weave_into_out }

const rib = """
  yarn indigo = #1b2559
  yarn cream = #f0e6cc
  strip rib \{
    warp = indigo*8
    threading = 1 2
    weft = cream
    lifts = 1*5 2*6
  }
  cloth \{
    strips = rib rib@7
    length = 10 cm
    threads_per_cm = 4
    passes_per_cm = 4
  }
  """

const rib_summary = """
  CLOTH
    2 pieces, sewn side by side
    4.0 cm wide, 16 threads
    10.0 cm long, 40 passes

  YARN, with 10% take-up, and 50 cm of loom waste on each warp
    yarn       threads  passes    warp    weft  in all
    indigo          16       0  5.76 m  0.00 m  5.76 m
    cream            0      80  0.00 m  1.76 m  1.76 m
    all yarns       16      80  5.76 m  1.76 m  7.52 m

  LOOSE SPANS
    warning: rib: the warp on frame 1 is loose on the back for 6 passes: 6-11
      in rib@7: 10-15
    warning: rib: the warp on frame 2 is loose on the face for 6 passes: 6-11
      in rib@7: 10-15

  """

// The lines under LOOSE SPANS, which the instructions have to give too.
fn expect_spans(strips: [Strip], layout: Str, spans: Str) {
  source = Draft { strips, layout, length: "48 passes", per_cm: 12 }.source()
  on_machine(() => {
    result = weave_into_out(source)
    expect result.exit_code == 0 and result.stdout.cut_text("LOOSE SPANS\n").1 == "{spans}\n"
    expect read_file("out/instructions.txt") is some(sheet)
      and sheet.starts_with(result.stdout + "\nWEAVING\n")
  })
}

test "a span of 6 is overlong but one of 5 isn't, and an offset takes no yarn" with scenarios {
  expect_printed(rib, rib_summary)
}

test "a warning gives the passes in a piece that has an offset" with scenarios {
  strip = Strip {
    name: "rib",
    warp: "indigo*24",
    threading: "1..4",
    weft: "gold",
    lifts: "mirror([1 3] [1 4] [1 2] [2 4] [1 3] [2 4])",
  }

  expect_spans(
    [strip],
    "rib@6",
    """
        warning: rib: the warp on frame 1 is loose on the face for 6 passes: 10-15, across the join after pass 12
          in rib@6: 4-9
      """,
  )
}

test "each mark with an offset gets one line, under warnings that list a warp's passes"
    with scenarios {
  ribbed = Strip {
    name: "rib",
    threading: "(1 2)*2 3*4 (1 2)*2 4",
    weft: "gold*1000 indigo*6",
    lifts: "[1 3] [2 3] [1 3] [2 3] 1 [2 3] 1 [2 3] [1 3] [2 3] [1 3] 2",
    longest_span: 3,
  }

  plain = Strip {
    name: "plain",
    warp: "gold*4",
    threading: "1..2",
    weft: "indigo*3 gold*3",
    lifts: "1 2",
  }

  expect_spans(
    [ribbed, plain],
    "rib@5 plain@1 rib rib@-1 rib@5 rib@12 rib@2@-2",
    """
        warning: rib: the warp on frame 3 is loose on the face for 4 passes: 1-4, 8-11
          in rib@5: 3-6, 8-11
          in rib@-1: 2-5, 9-12
          in rib@12: 1-4, 8-11
        warning: rib: the warp on frame 4 is never bound, and lies on the back
        warning: rib: the weft of lift [1 3] is loose on the back for 5 threads: 5-9
        warning: rib: the weft of lift [2 3] is loose on the back for 5 threads: 4-8
        warning: rib: the weft of lift [1] is loose on the face for 5 threads: 4-8
        warning: rib: the weft of lift [2] is loose on the face for 5 threads: 5-9
        plain: none longer than 5
      """,
  )
}

test "a mark's line gives the same spans as its warning, however short the piece" with scenarios {
  lifts = "mirror([1 3] [1 4] [1 2] [2 4] [1 3] [2 4])"
  strips = [
    Strip { name: "spare", warp: "wine*4", weft: "wine" },
    Strip { name: "rib", warp: "indigo*24", threading: "1..4", weft: "gold", lifts },
    Strip { name: "slack", warp: "gold*4", threading: "1 2", lifts: "[] 1" },
  ]
  draft = Draft { strips, layout: "rib@6 slack@1", length: "8 passes", per_cm: 10 }
  expect_printed(draft.source(), """
    CLOTH
      2 pieces, sewn side by side
      2.8 cm wide, 28 threads
      0.8 cm long, 8 passes

    YARN, with 10% take-up, and 50 cm of loom waste on each warp
      yarn       threads  passes     warp    weft   in all
      indigo          24       8  12.24 m  0.04 m  12.28 m
      gold             4       8   2.04 m  0.22 m   2.26 m
      all yarns       28      16  14.28 m  0.26 m  14.54 m

    LOOSE SPANS
      warning: rib: the warp on frame 1 is loose on the face for 6 passes: 10-15, across the join after pass 12
        in rib@6: 4-9
      warning: slack: the warp on frame 2 is never bound, and lies on the back
      warning: slack: the weft of lift [] is never bound, and lies on the face

    """)
}
