# weave

A small language for handwoven strips that are sewn side by side into wide cloth. You write
sequences of colors, frames and lifts. The command runs a loom over them, and gives you a picture,
instructions for the weavers, the yarn to buy, and a warning of each long unbound span.

## Running it

    stet build
    tmp/main examples/market.weave tmp/market
    tmp/main examples/loose.weave tmp/loose --zoom 20
    tmp/main examples/order.weave tmp/order

It prints the cloth's size, yarn and loose spans, and if you ask, an order's warps and the cones to
buy. It saves these in the folder that you name:

| File | What it holds |
|-|-|
| cloth.png | The face of the cloth, in its true proportions. `--zoom` sets the pixels to a crossing. |
| strip-NAME.png | A close-up of each strip. Loose spans are pink: solid on the face, dotted on the back. |
| instructions.txt | What was printed, apart from TO BUY, and then how to wind, thread, weave and sew each strip. |

A close-up gives 12 pixels to each thread and pass, whatever the zoom. It's as wide as its strip, and
shows the longer of `weft` and `lifts` twice over, or 48 passes if that's more. So a weft of 2,800
passes on 320 threads gives 3,840 by 67,200 pixels. It's never cut short, because it has to show
every loose span.

Under each strip's heading, the instructions name its close-up. Nothing in the folder is deleted, so
a strip that you rename or drop leaves its old close-up there. Once everything is saved, each
strip-*.png that the run didn't save is named on standard error, in the order of the names' bytes:

    weave: strip-zigzag.png isn't part of this cloth

If the folder can be saved to but not listed, one line there says so, and the run still succeeds.

The pictures have thread 1 on the left and pass 1 at the top. A weaver sees the cloth turned round,
with pass 1 nearest her, so the instructions have her count threads from her right.

A warning counts passes as in a piece with no offset. If it lists a warp's passes, each of that
strip's marks that has an offset gets a line under it, with the same spans counted from that piece's
start. Each is listed where it begins in the piece's first repeat of the lifts, and may run past it:

    warning: rib: the warp on frame 1 is loose on the face for 6 passes: 10-15, across the join after pass 12
      in rib@6: 4-9

It exits with 0 even if there are warnings or leftovers, with 1 for a mistake in the design, a
picture that's too large for a PNG or a count, cost or length in cm that's over 10^18, and with 2 for
a wrong command line or a file that can't be read or saved. It exits with 101 if it can't print, and
with 102 if a design is too large for memory.

A large cloth's pictures take minutes, so it looks for trouble first. A mistake in the design comes
first, and makes no folder. Then it makes the folder, and checks that it may save each file there and
that none is the design. The old files stay as they were until all the pictures are drawn. A disk
that's too full for them is only noticed then.

## A design

    yarn indigo = #1b2559
    yarn gold = #e3aa2e
    let twill = [1 2] [2 3] [3 4] [1 4]   // a sequence to use again

    strip zigzag {
      warp = mirror(gold*2 indigo*22)     // each thread's color, from the picture's left
      threading = point(1..4)             // the frame that lifts each thread
      weft = gold*24 indigo*24            // each pass's color
      lifts = twill                       // the frames that rise on each pass
      longest_span = 3                    // warn of any longer (5 if it's left out)
    }

    cloth {
      strips = (zigzag zigzag@24)*4       // every other piece starts 24 passes in
      length = 30 cm                      // or, say, 2 m or 480 passes
      threads_per_cm = 16
      passes_per_cm = 16
      take_up = 10%                       // yarn used in bending (10% if it's left out)
      loom_waste = 50 cm                  // on each warp thread (50 cm if it's left out)
    }

Define a name before you use it, and put the cloth last. Numbers are whole, and names may have
accents, as in `ẹ̀tù`. A sequence ends with its line, unless it's inside brackets. Any length may be
in `cm` or `m`, up to 2,147,483,647 cm.

A line ends at LF, CR, CR LF, a vertical tab, a form feed, U+0085, U+2028 or U+2029, and so does its
comment. A mistake's line and column go by the same breaks.

The longer of `warp` and `threading` sets a strip's width. The other repeats across it, and has to
go into it exactly, so a miscount is caught. `weft` and `lifts` each repeat for the cloth's length.
Their counts may differ. But if neither goes into the other exactly, a run that succeeds says so on
standard error, before its other notes, for each such strip in the cloth:

    weave: figured has 352 passes of weft and 350 of lifts, so they drift apart

The cloth is still woven. A miscount that still divides exactly isn't noticed.

These work on colors, frames, lifts and strips alike:

| Write | To get |
|-|-|
| `a b*3` | `a b b b` |
| `(a b)*2` | `a b a b` |
| `mirror(a b c)` | `a b c c b a` |
| `pivot(a b c)` | `a b c b a` |
| `point(a b c)` | `a b c b`, which zigzags when it's repeated |
| `reverse(a b c)` | `c b a` |
| `interleave(a b c d, x y)` | `a x b y c x d y`. Each part has to go into the longest exactly |
| `fill(a b c, 5)` | `a b c a b` |

`1..4` and `4..1` are runs of frames. `[1 3]` lifts two frames on one pass, and in `lifts`, a frame
by itself rises alone. `name@12` starts a strip 12 passes into its pattern, and `name@-12` starts it
12 passes before.

## Ordering many cloths

Either of these settings in the cloth makes an order:

    copies = 40                           // 1 if it's left out
    longest_warp = 30 m                   // loom waste included (no limit if it's left out)

A strip's pieces, from all the copies, go on the fewest warps that fit, as evenly as possible, with
the longer warps first. They're filled with all the pieces of one mark, and then the next. It's a
mistake if one piece and its loom waste don't fit. ORDER lists the warps, and so do the instructions:

    figured warps 1-9: 29.10 m, for 13 figured
    figured warp 10: 29.10 m, for 3 figured + 10 figured@176

YARN covers the whole order. Its threads, passes and weft are one cloth's times the copies, and its
warp is just what's wound. CLOTH, the pictures and the warnings are those of one cloth.

## Winding on a mill

A warping mill measures in whole turns. To allow for that, give the cloth the length of one turn:

    mill_turn = 2 m                       // at least 1 cm

Each warp, with its loom waste, is then rounded up to whole turns, and YARN and TO BUY count it as
it's wound. The extra is waste, and no more pieces are woven from it. ORDER and the instructions give
the turns after each length, but this setting alone doesn't make an order:

    ground warps 1-12: 30.00 m (15 turns), for 13 ground
    Wind 20 threads, each 3.00 m long (2 turns), for 2 pieces.

It's the wound length that has to fit `longest_warp`. So with a limit of 30 m and a mill of 4 m, no
warp is over 28 m, which may take more warps. It's a mistake if one piece's warp would be too long.

## Buying by the cone

After a yarn and before the cloth, you may say how that yarn is sold:

    supply indigo {
      cone = 2500 m
      price = 4200                        // for one cone
      stock = 800 m                       // what you have already (0 if it's left out)
    }

With any supply, each yarn in YARN needs one, and all that lack one are named, in YARN's order. TO BUY
then gives the fewest cones that, with your stock, cover the warp and the weft, and what's left over,
and the cost.

TO BUY is only printed, since the weavers get the folder. If the design itself is in that folder, a
line on standard error tells you to take it out.

## What's proved, and what's tested

These rules are proved for every design:

- **Crossings.** Each shows the warp thread if its frame is lifted, and otherwise the weft. That holds
  in the close-ups, and in the cloth, where every piece is in its place and at its offset.
- **Sequences.** Repeating, filling, reversing, mirroring, interleaving and runs of frames give the
  right number of items, each in its place. A lift has just the frames that it's given.
- **Numbers and offsets.** A number is read as it's written. A row such as `@4*2@-1` repeats what's
  before it just that often, and moves each piece by the sum of its offsets.
- **Names.** No two strips of a cloth share a name. Each gets a close-up that's named for it, and no
  two of those file names differ only in capitals.
- **Warnings.** Every overlong span is warned of, in the warp or the weft, at any offset and across
  the join between repeats. So is a thread or a pass that the pattern never binds. Each span that's
  warned of is too long or never bound, lies just where and on the side that's said, and is listed
  once. The warnings go by the pattern, so a short cloth may end before a span or a binding.
- **A mark's passes.** They're the warning's spans, lowest first, and each is just where that piece's
  threads are loose, if the piece is that long. Which warnings and marks get a line is only tested.
- **Drift.** A strip counts as drifting just when neither of its weft and lifts goes into the other.
  In any other, each weft meets the same lift in every repeat. Naming those that drift is only tested.
- **Warps.** A strip's warps carry exactly the pieces that the order needs, mark by mark. Each holds
  its pieces and one loom waste. None is over `longest_warp` as it's wound, and one warp fewer
  wouldn't do. The order of the warps, and of the marks on them, is only tested.
- **The mill.** Each warp is a whole number of turns, and one turn fewer wouldn't hold it. Its count
  of turns is exact.
- **Yarn.** Each yarn's count of threads and passes is exact, for all the copies. Its warp is just
  what's wound. Its warp and weft are never less than the order takes, with your take-up and loom
  waste, and are more only by rounding up to centimeters and turns.
- **Cones.** Your stock and the cones cover a yarn's warp and weft, and one cone fewer wouldn't.
  What's left over and the cost are exact. Matching each yarn to its supply is only tested.
- **Instructions.** The number of pieces to weave at each offset is the number in the cloth, times the
  copies. The passes in a table, when they're repeated, give the whole piece. Shortening a table into
  repeated rows changes nothing.
- **Prices.** For a given cloth, the instructions are the same whatever the supplies. That prices
  reach the folder in no other way is only tested, as is noticing that the design is there.
- **Waiting.** A run that exits with 1, as it does for a mistake, has drawn no picture and made no
  folder. No picture is drawn until the folder is there. Checking each of its files first, and how
  soon you're told, are only tested.
- **Leftovers.** No file is removed, though a save replaces any file of the same name. Each
  strip-*.png that's found in the folder counts as saved or as a leftover, and never both. Finding
  them, matching them to files saved under old capitals, and leaving them unchanged are only tested.

Wherever a rule says that one fewer wouldn't do, it counts each piece's warp as rounded up to a whole
centimeter, and each cloth's weft too. Those parts of a centimeter add up, so an order can take a
turn, a warp or a cone more than its exact lengths would.

The proofs cover the working out. What comes before and after it is only tested:

- **Reading the design,** apart from the rules above. That includes line breaks, names, brackets,
  colors and units, what each word such as `mirror` stands for, giving each setting to its strip,
  supply or cloth, and accepting a sound design at all.
- **Printing.** That includes every figure and warning as it's written out, the "all yarns" lines and
  the limit of 10^18. In the instructions it includes the tables, how often to go through them, which
  way round to thread, catching the edge thread, naming each close-up, and the order of sewing.
- **Drawing.** That's turning crossings into pixels, the zoom, the shading, the pink marks and PNG's
  format.
- **Saving, and the exit codes.** These tests try a kill, a power cut, a failing disk and a second run.

Nor is it proved that a run finishes. A design may be too large for memory. And a few things are
checked as the program runs, and would stop it if they were wrong: that a yarn is in the cloth's list,
no sum overflows, a piece fits its warp, a picture fits a PNG, and each of its rows has the right width.

Beside the unit tests, test/model.py weaves 500 random designs and one long cloth on a plain loom of
its own. It compares every pixel of cloth.png, the color and marks of each crossing in the close-ups,
the sizes, the yarn table, every warning with its marks' passes, and which strips drift. It also
follows the instructions from the weaver's seat, to see that they make the same cloth, the same way
round, from the same warp, and that the weft goes round the edge thread at every turn, whichever side
the shuttle starts on. The last 300 designs may have an order and supplies, and the last 150 have a
mill. For those it shares out the pieces one at a time, counts the mill's turns, and compares ORDER,
TO BUY and each warp in the instructions. If one piece's turns would be over the longest warp, it
expects the design to be refused.
