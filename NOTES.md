# Notes

## Rules that must always hold
1. **Crossings.** The color at every crossing is that of the thread on top: the warp thread if its
   frame is lifted on that pass, and otherwise the weft.
2. **Pieces.** Every piece lies where I put it in the cloth, whole, and moved by just the offset that
   I gave.
3. **Threads.** Repeating, mirroring and interleaving never lose, add or misplace a thread, and the
   thread counts are exactly those of the expanded pattern.
4. **Warps.** The warps carry exactly the pieces that the order needs, mark by mark. Each is long
   enough for its pieces and its loom waste, and with mill_turn it's the fewest whole turns that are.
   None is over longest_warp as it's wound, and fewer warps wouldn't do.
5. **Yarn.** The warp in YARN is exactly what the weavers are told to wind, and I'm never told to buy
   less yarn than the order takes. My stock and cones cover all that they wind and weave, and one cone
   fewer wouldn't.
6. **Loose spans.** Every overlong span is warned of, on the face or the back, even where it crosses
   the join between repeats. No span is warned of that isn't in the pattern, on the wrong side, or
   twice. A mark's line gives the same spans as its warning, however short the piece, and as far as the
   piece goes, they're just where its thread is loose.
7. **Instructions.** A weaver who does just what they say makes the cloth in the picture, and not its
   mirror image. She leaves no edge thread out of it, whichever side her shuttle starts on.
8. **Close-ups.** No two strips of a cloth share a name. The close-up that the instructions name for a
   strip is in the folder, is named for that strip, and shows it.
9. **Leftovers.** After a run that succeeds and can list the folder, each strip-*.png there is named
   either in the instructions or as a leftover, never both, and no leftover has been changed or removed.
10. **Prices.** No price, cost or stock appears in the weavers' folder.
11. **Line breaks.** A design means the same, whichever line breaks it has.
12. **Waiting.** I never wait for pictures only to hear of a mistake in my design.

## Other rules

### The design
- Lifting a frame that has no thread in that strip is a mistake.
- Strips and yarns that the cloth doesn't use get no warnings, instructions or totals.
- No number, sequence or side of a picture can be over 2,147,483,647, which is the most that PNG
  allows. Below that, only memory and time limit a cloth's size. Take-up is at most 100%, and brackets
  nest less than 500 deep.

### Warnings
- A weft span ends at the strip's edge, since the weaver catches the edge thread on every pass. There's
  no warning of an edge that the lifts would miss.
- If a piece starts partway through a span, its mark's line lists that span where it next begins.
- Drifting strips are named in the order that the cloth first has them, however short it is, and never
  in the weavers' folder. A notice that Stet itself gives during the saving, as of a long wait for
  another run, comes before their lines.

### Orders and yarn
- An offset is woven in, and not trimmed off. So it wastes no yarn, and all pieces are equally long.
- No piece is split between warps.
- Marks go on the warps in the order that the cloth first has them. Two offsets are two marks, even if
  they give the same pattern.
- `copies = 1` prints ORDER, and "Sew 1 cloth." Counts of pieces have commas, and the numbers of warps
  don't.
- Any supply asks for TO BUY, even one for a yarn that the cloth doesn't use. A name that `let` gave to
  a yarn can't have a supply.
- The limit of 10^18 is on what's printed, and includes the "all yarns" lines.

### Pictures
- Without `--zoom`, a crossing's shorter side is 2 pixels, or more in a small sample.
- A close-up shows its strip with no offset.
- `Band` and `band` are two strips. Some disks ignore capitals, so the close-up of whichever comes
  later in the cloth is numbered, as in strip-band-2.png, on every disk.
- On a disk that keeps a saved close-up under its old capitals, the instructions spell its name with
  the strip's new ones, which open the same file there.

### The folder
- A run that's stopped while it draws may leave a new, empty folder.
- Nothing is saved if the design would be overwritten. A design that's elsewhere in the folder doesn't
  stop a run, even if it has supplies.
- Each file is replaced whole. Until all the pictures are saved, instructions.txt only says UNFINISHED,
  so that's what a full disk or a power cut leaves.
- Two runs into one folder take turns to save, if its disk has locks. In one that can't be listed, only
  one user's runs do, by an empty file named .weave-lock that stays there.
- A leftover may be a folder or a link, even one that leads to a close-up. A line break in its name, or
  a byte that isn't text, is written as an escape such as `\x0a`.
