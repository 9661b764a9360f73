# weave

A small language for handwoven strips that are sewn side by side into wide cloth. You write
sequences of colors, frames and lifts. The command runs a loom over them, and gives you a picture,
instructions for the weavers, the yarn to buy, and a warning of each long unbound span.

## Running it

    stet build
    tmp/main examples/market.weave tmp/market
    tmp/main examples/loose.weave tmp/loose --zoom 20

It prints the cloth's size, yarn and loose spans, and saves these in the folder that you name:

| File | What it holds |
|-|-|
| cloth.png | The face of the cloth, in its true proportions. `--zoom` sets the pixels to a crossing. |
| strip-NAME.png | A close-up of each strip. Loose spans are pink: solid on the face, dotted on the back. |
| instructions.txt | What was printed, and then how to wind, thread, weave and sew each strip. |

It exits with 0 even if there are warnings, with 1 for a mistake in the design or a picture that's
too large for a PNG, and with 2 for a wrong command line or a file that can't be read or saved.

## A design

    yarn indigo = #1b2559
    yarn gold = #e3aa2e
    let twill = [1 2] [2 3] [3 4] [1 4]   // a sequence to use again

    strip zigzag {
      warp = mirror(gold*2 indigo*22)     // each thread's color, from the left
      threading = point(1..4)             // the frame that lifts each thread
      weft = gold*24 indigo*24            // each pass's color
      lifts = twill                       // the frames that rise on each pass
      longest_span = 3                    // warn of any longer (5 if it's left out)
    }

    cloth {
      strips = (zigzag zigzag@24)*4       // every other piece starts 24 passes in
      length = 30 cm                      // or, say, 480 passes
      threads_per_cm = 16
      passes_per_cm = 16
      take_up = 10%                       // yarn used in bending (10% if it's left out)
      loom_waste = 50 cm                  // on each warp thread (50 cm if it's left out)
    }

Define a name before you use it, and put the cloth last. Numbers are whole, and names may have
accents, as in `ẹ̀tù`. A sequence ends with its line, unless it's inside brackets.

The longer of `warp` and `threading` sets a strip's width. The other repeats across it, and has to
go into it exactly, so a miscount is caught. `weft` and `lifts` each repeat for the cloth's length.

These work on colors, frames, lifts and strips alike:

| Write | To get |
|-|-|
| `a b*3` | `a b b b` |
| `(a b)*2` | `a b a b` |
| `mirror(a b c)` | `a b c c b a` |
| `pivot(a b c)` | `a b c b a` |
| `point(a b c)` | `a b c b`, which zigzags when it's repeated |
| `reverse(a b c)` | `c b a` |
| `interleave(a b c d, x y)` | `a x b y c x d y`. Each part has to go into the longest exactly |
| `fill(a b c, 5)` | `a b c a b` |

`1..4` and `4..1` are runs of frames. `[1 3]` lifts two frames on one pass, and in `lifts`, a frame
by itself rises alone. `name@12` starts a strip 12 passes into its pattern, and `name@-12` starts it
12 passes before.

## What's proved, and what's tested

Proved, for every input:
- Each crossing of the cloth shows the warp thread if its frame is lifted, and otherwise the weft,
  with every piece in its place and at its offset.
- Repeating, filling, mirroring and interleaving give the right number of items, each in its place.
- Each yarn's count of threads and passes is exact. Its length is never less than the cloth takes,
  with the take-up and waste that you gave, and is over only by rounding up to centimeters.
- The spans that are found along a thread or a pass are exactly those that are too long or never
  bound, including those across the join between repeats. In a strip with no warnings, no warp or
  weft goes unbound for longer than its limit, at any offset.
- The list of passes behind each table of instructions, when it's repeated, gives the whole piece.
  Folding a list into repeated rows loses nothing and changes nothing.

Only tested: reading a design, the wording and numbering of what's printed, which side a span lies
on, the totals line, the length of warp to wind, and turning crossings into PNG files and close-ups.
Beside the unit tests, test/model.py weaves 200 random designs on a plain loom of its own. It
compares every pixel of cloth.png, every yarn's figures and every warning, and follows the
instructions to see that they make the same cloth.
