# weave

This program is for someone who commissions handwoven strips that are sewn side by side into wide
cloth. You write a short design, with sequences of colors, frames and lifts. The command runs a loom
over it, and gives you a picture of the cloth, instructions for the weavers, the yarn to buy, and a
warning wherever a thread lies loose for too long.

## A first cloth

This design is in examples/zigzag.weave. It sews eight pieces of one strip into a cloth. A strip's
warp runs along it, and each warp thread is lifted by a numbered frame. On each pass, some frames
rise, and the weft goes across under their threads.

    yarn indigo = #1b2559
    yarn gold = #e3aa2e
    let twill = [1 2] [2 3] [3 4] [1 4]   // a sequence to use again

    strip zigzag {
      warp = mirror(gold*2 indigo*22)     // each thread's color, from the picture's left
      threading = point(1..4)             // the frame that lifts each thread
      weft = gold*24 indigo*24            // each pass's color
      lifts = twill                       // the frames that rise on each pass
      longest_span = 3                    // warn of any loose span that's longer
    }

    cloth {
      strips = (zigzag zigzag@24)*4       // every other piece starts 24 passes in
      length = 30 cm
      threads_per_cm = 16
      passes_per_cm = 16
    }

From the top of the project, build the program, and give it the design and a folder to save in:

    stet build
    tmp/main examples/zigzag.weave tmp/zigzag

It prints the cloth's size, the yarn that it takes and any loose spans:

    CLOTH
      8 pieces, sewn side by side
      24.0 cm wide, 384 threads
      30.0 cm long, 480 passes

    YARN, with 10% take-up, and 50 cm of loom waste on each warp
      yarn       threads  passes      warp      weft    in all
      indigo         352   1,920  138.16 m   63.36 m  201.52 m
      gold            32   1,920   12.56 m   63.36 m   75.92 m
      all yarns      384   3,840  150.72 m  126.72 m  277.44 m

    LOOSE SPANS
      zigzag: none longer than 3

The folder tmp/zigzag is for the weavers, and now holds three files:

- **cloth.png** shows the face of the cloth, in its true proportions.
- **strip-zigzag.png** is a close-up of the strip. Each strip in a cloth gets one.
- **instructions.txt** repeats what was printed, and then says how to wind, thread, weave and sew.

The other examples run in the same way. examples/market.weave has two kinds of strip,
examples/loose.weave gets a warning, and examples/order.weave buys the yarn for forty cloths.

## Writing a design

A design names its yarns, describes its strips, and ends with the cloth. Define a name before you
use it. Numbers are whole, and names may have accents, as in `ẹ̀tù`. A sequence ends with its line,
unless it's inside brackets.

These ways to build a sequence work on colors, frames, lifts and strips alike:

| Write | To get |
|-|-|
| `a b*3` | `a b b b` |
| `(a b)*2` | `a b a b` |
| `mirror(a b c)` | `a b c c b a` |
| `pivot(a b c)` | `a b c b a` |
| `point(a b c)` | `a b c b`, which zigzags when it's repeated |
| `reverse(a b c)` | `c b a` |
| `interleave(a b c d, x y)` | `a x b y c x d y`. Each part has to go into the longest exactly |
| `fill(a b c, 5)` | `a b c a b` |

`1..4` and `4..1` are runs of frames. `[1 3]` lifts two frames on one pass, and in `lifts`, a frame
by itself rises alone. `name@12` starts a strip 12 passes into its pattern, and `name@-12` starts it
12 passes before. A strip's name with its offset is a *mark*, with which the weavers label each
piece.

The longer of `warp` and `threading` sets a strip's width. The other repeats across it, and has to
go into it exactly, so a miscount is caught. `weft` and `lifts` each repeat for the cloth's length.
Their counts may differ. But if neither goes into the other exactly, a run that succeeds says so on
standard error, before its other notes, for each such strip in the cloth:

    weave: figured has 352 passes of weft and 350 of lifts, so they drift apart

The cloth is still woven. A miscount that still divides exactly isn't noticed.

The cloth's `threads_per_cm` and `passes_per_cm` apply to all its strips. It may also set these two
allowances:

    take_up = 10%                         // yarn used in bending (10% if it's left out)
    loom_waste = 50 cm                    // on each warp thread (50 cm if it's left out)

Any length may be in `cm` or `m`, up to 2,147,483,647 cm. The cloth's own length may also be a
count, as in `480 passes`.

A line ends at LF, CR, CR LF, a vertical tab, a form feed, U+0085, U+2028 or U+2029, and so does its
comment. A mistake's line and column go by the same breaks.

## Loose spans

A thread lies loose wherever it passes over or under several others in a row. You're warned of each
span that's longer than its strip's `longest_span`, which is 5 if it's left out, and of each thread
or pass that the pattern never binds, however short it is.

A warning counts passes as in a piece with no offset. If it lists a warp's passes, each of that
strip's marks that has an offset gets a line under it, with the same spans counted from that piece's
start. Each is listed where it begins in the piece's first repeat of the lifts, and may run past it:

    warning: rib: the warp on frame 1 is loose on the face for 6 passes: 10-15, across the join after pass 12
      in rib@6: 4-9

## Ordering many cloths

Either of these settings in the cloth makes an order:

    copies = 40                           // 1 if it's left out
    longest_warp = 30 m                   // loom waste included (no limit if it's left out)

A strip's pieces, from all the copies, go on the fewest warps that fit, as evenly as possible, with
the longer warps first. They're filled with all the pieces of one mark, and then the next. It's a
mistake if one piece and its loom waste don't fit. ORDER lists the warps, and so do the
instructions:

    figured warps 1-9: 29.10 m, for 13 figured
    figured warp 10: 29.10 m, for 3 figured + 10 figured@176

YARN covers the whole order. Its threads, passes and weft are one cloth's times the copies, and its
warp is just what's wound. CLOTH, the pictures and the warnings are those of one cloth.

## Winding on a mill

A warping mill measures in whole turns. To allow for that, give the cloth the length of one turn:

    mill_turn = 2 m                       // at least 1 cm

Each warp, with its loom waste, is then rounded up to whole turns, and YARN and TO BUY count it as
it's wound. The extra is waste, and no more pieces are woven from it. ORDER and the instructions
give the turns after each length, but this setting alone doesn't make an order:

    ground warps 1-12: 30.00 m (15 turns), for 13 ground
    Wind 20 threads, each 3.00 m long (2 turns), for 2 pieces.

It's the wound length that has to fit `longest_warp`. So with a limit of 30 m and a mill of 4 m, no
warp is over 28 m, which may take more warps. It's a mistake if one piece's warp would be too long.

## Buying by the cone

After a yarn and before the cloth, you may say how that yarn is sold:

    supply indigo {
      cone = 2500 m
      price = 4200                        // for one cone
      stock = 800 m                       // what you have already (0 if it's left out)
    }

With any supply, each yarn in YARN needs one, and all that lack one are named, in YARN's order. TO
BUY then gives the fewest cones that, with your stock, cover the warp and the weft, and what's left
over, and the cost.

TO BUY is only printed, since the weavers get the folder. If the design itself is in that folder, a
line on standard error tells you to take it out.

## The pictures

The pictures have thread 1 on the left and pass 1 at the top. A weaver sees the cloth turned round,
with pass 1 nearest her, so the instructions have her count threads from her right. To choose how
many pixels cloth.png gives to a crossing, add an option such as `--zoom 20`.

In a close-up, loose spans are marked in pink. The pink is solid if the span is on the face, and
dotted if it's on the back.

A close-up gives 12 pixels to each thread and pass, whatever the zoom. It's as wide as its strip,
and shows the longer of `weft` and `lifts` twice over, or 48 passes if that's more. So a weft of
2,800 passes on 320 threads gives 3,840 by 67,200 pixels. It's never cut short, because it has to
show every loose span.

## Using a folder again

Under each strip's heading, the instructions name its close-up. Nothing in the folder is deleted, so
a strip that you rename or drop leaves its old close-up there. Once everything is saved, each
strip-*.png that the run didn't save is named as a leftover on standard error, in the order of the
names' bytes:

    weave: strip-zigzag.png isn't part of this cloth

If the folder can be saved to but not listed, one line there says so, and the run still succeeds.

## When something goes wrong

A large cloth's pictures take minutes, so the program looks for trouble first. A mistake in the
design comes first, and makes no folder. Then it makes the folder, and checks that it may save each
file there and that none is the design. The old files stay as they were until all the pictures are
drawn. A disk that's too full for them is only noticed then.

The exit code says how the run ended:

| Code | Meaning |
|-|-|
| 0 | It succeeded, though there may be warnings or leftovers. |
| 1 | The design has a mistake, a picture is too large for a PNG, or a count, cost or length in cm is over 10^18. |
| 2 | The command line is wrong, or a file can't be read or saved. |
| 101 | It couldn't print. |
| 102 | The design is too large for memory. |

## Limits

- Nothing is allowed for seams, hems, cutting or shrinking.
- Each piece's warp is rounded up to a centimeter, and pieces are shared evenly among warps, and
  either of those can cost extra warp.
- The warnings treat the lifts as repeating forever, so a short cloth may be warned of a span that
  it doesn't reach, and isn't warned of a thread that would only be bound after its end.
- The pink marks can't be seen on fuchsia yarn, and solid marks can hide dotted ones, but the
  printed warnings are still right.
- Only the design that's run is looked for in the weavers' folder, so nothing is said of a copy of
  it or a saved summary there, which may show your prices.
- Each run replaces instructions.txt, along with any notes that were added to it.
- There's no warning before a long run, and of two runs into one folder, the last to finish wins.
- A design that's a link from inside the folder to outside it is refused.

## What's proved

The compiler proves these rules for every design. They cover the working out, from the sequences to
the figures.

- **Crossings.** Each shows the warp thread if its frame is lifted, and otherwise the weft. That
  holds in the close-ups, and in the cloth, where every piece is in its place and at its offset.
- **Sequences.** Repeating, filling, reversing, mirroring, interleaving and runs of frames give the
  right number of items, each in its place. A lift has just the frames that it's given.
- **Numbers and offsets.** A number is read as it's written. A row such as `@4*2@-1` repeats what's
  before it just that often, and moves each piece by the sum of its offsets.
- **Names.** No two strips of a cloth share a name. Each gets a close-up that's named for it, and no
  two of those file names differ only in capitals.
- **Warnings.** Every overlong span is found, in the warp or the weft, at any offset and across the
  join between repeats. So is a thread or a pass that the pattern never binds. Each span that's
  found is too long or never bound, lies just where and on the side that's given, and is listed
  once.
- **A mark's passes.** They're the warning's spans, lowest first, and each is just where that
  piece's threads are loose, if the piece is that long.
- **Drift.** A strip counts as drifting just when neither of its weft and lifts goes into the other.
  In any other, each weft meets the same lift in every repeat.
- **Warps.** A strip's warps carry exactly the pieces that the order needs, mark by mark. Each holds
  its pieces and one loom waste. None is over `longest_warp` as it's wound, and one warp fewer
  wouldn't do.
- **The mill.** Each warp is a whole number of turns, and one turn fewer wouldn't hold it. Its count
  of turns is exact.
- **Yarn.** Each yarn's count of threads and passes is exact, for all the copies. Its warp is just
  what's wound. Its warp and weft are never less than the order takes, with your take-up and loom
  waste, and are more only by rounding up to centimeters and turns.
- **Cones.** Your stock and the cones cover a yarn's warp and weft, and one cone fewer wouldn't.
  What's left over and the cost are exact.
- **Instructions.** The number of pieces to weave at each offset is the number in the cloth, times
  the copies. The passes in a table, when they're repeated, give the whole piece. Shortening a table
  into repeated rows changes nothing.
- **Prices.** For a given cloth, the instructions are the same whatever the supplies.
- **Waiting.** A run that exits with 1, as it does for a mistake, has drawn no picture and made no
  folder. No picture is drawn until the folder is there.
- **Leftovers.** No file is removed, though a save replaces any file of the same name. Each
  strip-*.png that's found in the folder counts as saved or as a leftover, and never both.

Wherever a rule says that one fewer wouldn't do, it counts each piece's warp as rounded up to a
whole centimeter, and each cloth's weft too. Those parts of a centimeter add up, so an order can
take a turn, a warp or a cone more than its exact lengths would.

It isn't proved that a run finishes, and a design may be too large for memory. A few things are
checked as the program runs, and would stop it if they were wrong: that a yarn is in the cloth's
list, no sum overflows, a piece fits its warp, a picture fits a PNG, and each of its rows has the
right width.

## What's only tested

Everything else is only tested. Most of it comes before or after the working out.

- **Reading the design** is only tested, apart from the rules above. That includes line breaks,
  names, brackets, colors and units, what each word such as `mirror` stands for, giving each setting
  to its strip, supply or cloth, and accepting a sound design at all.
- **Ordering and matching** are only tested. That means the order of the warps and of the marks on
  them, and matching each yarn to its supply.
- **Printing** is only tested. That includes every figure and warning as it's written out, which
  warnings and marks get a line of passes, naming the strips that drift, the "all yarns" lines and
  the limit of 10^18.
- **The wording of the instructions** is only tested. That includes the tables, how often to go
  through them, which way round to thread, catching the edge thread, naming each close-up, and the
  order of sewing.
- **Drawing** is only tested. That means turning crossings into pixels, the zoom, the shading, the
  pink marks and PNG's format.
- **Keeping prices out of the folder** is only tested, apart from the instructions' text, and so is
  noticing that the design is there.
- **Saving** is only tested, and so are the exit codes, checking each file before drawing, and how
  soon you're told of trouble. These tests try a kill, a power cut, a failing disk and a second run.
- **Finding leftovers** is only tested, as are matching them to files saved under old capitals, and
  leaving them unchanged.

## Checking a change

Run `stet prove --thorough`, and then `stet test --thorough --scripts`. NOTES.md has the rules that
a change has to keep. A module's own tests lie beside it in src/. Those in src/main.tests and
src/end_to_end/ run the whole command on a simulated machine, and the scripts in test/ run the built
program.

One of those scripts, test/model.py, weaves 500 random designs and one long cloth on a plain loom of
its own. It compares every pixel of cloth.png, the color and marks of each crossing in the
close-ups, the sizes, the yarn table, every warning with its marks' passes, and which strips drift.
It also follows the instructions from the weaver's seat, to see that they make the same cloth, the
same way round, from the same warp, and that the weft goes round the edge thread at every turn,
whichever side the shuttle starts on. The last 300 designs may have an order and supplies, and the
last 150 have a mill. For those it shares out the pieces one at a time, counts the mill's turns, and
compares ORDER, TO BUY and each warp in the instructions. If one piece's turns would be over the
longest warp, it expects the design to be refused.
