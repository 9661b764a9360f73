# Notes

## Open questions
- Should a mark's line leave out passes that a short piece never reaches? For now it gives the same
  spans as its warning, so a piece of 8 passes can be told of "4-9". Rule 17 holds as far as the piece
  goes.

## Rules that must always hold
1. The color at every crossing is that of the thread on top: the warp thread if its frame is lifted
   on that pass, and otherwise the weft.
2. Every piece lies where I put it in the cloth, whole, and moved by just the offset that I gave.
3. Repeating, mirroring and interleaving never lose, add or misplace a thread.
4. The thread counts are exactly those of the expanded pattern, and I'm never told to buy less yarn
   than the order takes. Each warp is wound long enough for its pieces, and agrees with the totals.
5. Every overlong span is warned of, on the face or the back, even where it crosses the join between
   repeats. No span is warned of that isn't in the pattern, on the wrong side, or twice.
6. A weaver who follows the instructions makes the cloth in the picture, and not its mirror image.
7. No two strips of a cloth share a name, and each close-up shows the strip that it's named for.
8. A weaver who does just what the instructions say leaves no edge thread out of the cloth, whichever
   side her shuttle starts on.
9. The close-up that the instructions name for a strip is in the folder, and shows that strip.
10. After a run that succeeds and can list the folder, each strip-*.png there is named either in the
    instructions or as a leftover, never both, and no leftover has been changed or removed.
11. The warps carry exactly the pieces that the order needs, mark by mark. None is over longest_warp
    as it's wound, even in whole turns of the mill, and fewer warps wouldn't do.
12. My stock and cones always cover all that the weavers are told to wind and weave, and one cone
    fewer wouldn't.
13. No price, cost or stock appears in the weavers' folder.
14. With mill_turn, every warp is a whole number of turns, and is long enough for its pieces and its
    loom waste. One turn fewer wouldn't be.
15. The warp in YARN is exactly what the weavers are told to wind.
16. A design means the same, whichever line breaks it has.
17. The passes given for a mark are just where that piece's thread is loose.
18. I never wait for pictures only to hear of a mistake in my design.

## Other rules
- A span is overlong when it's more than 5 threads or passes, unless its strip sets another limit.
- An offset is woven in, and not trimmed off. So it wastes no yarn, and all pieces are equally long.
- The instructions tell the weaver to catch the edge thread on every pass, by hand if need be. So a
  weft span ends at the strip's edge, and there's no warning of an edge that the lifts would miss.
- Warp spans are found as though the lifts repeated forever. So a cloth that's shorter than two
  repeats may be warned of a span that it doesn't reach. And if a cloth has no more passes than the
  limit, there's no warning of a thread that would only be bound after its end.
- A warning's own line counts passes from the start of the strip's lifts, as in a piece with no
  offset. A span that crosses the join goes on counting into the second repeat.
- If a piece starts partway through a span, its mark's line lists that span where it next begins.
- A thread or a pass that the pattern never binds is warned of even if it's shorter than the limit.
- Drifting strips are named in the order that the cloth first has them, however short it is, and
  never in the weavers' folder. Their lines come before the other "weave:" lines, but after any notice
  that Stet itself gives during the saving, as of a long wait for another run.
- Lifting a frame that has no thread in that strip is a mistake in the design.
- Strips and yarns that the cloth doesn't use get no warnings, instructions or totals.
- A strip's pieces, from all copies, are woven end to end on the fewest warps that fit, as evenly as
  possible, longer warps first. No piece is split, and each warp pays one loom waste. Nothing is
  allowed for seams, hems or shrinking.
- Each piece's warp is rounded up to a centimeter before the pieces are added up and rounded to whole
  turns. The extra is waste, so pieces are still shared evenly where another split would save a turn.
- Warps are filled with all the pieces of one mark and then the next, in the order that the marks
  first appear in the cloth. Two offsets are two marks, even if they give the same pattern.
- `copies = 1` is an order too, so it prints ORDER, and "Sew 1 cloth." Counts of pieces have commas,
  and the numbers of warps don't.
- The weft is rounded up to a centimeter for each cloth, and cones are bought to cover that.
- Any supply asks for TO BUY, even one for a yarn that the cloth doesn't use. A name that `let` gave
  to a yarn can't have a supply.
- A run succeeds even if a design with supplies is itself in the weavers' folder. A line on standard
  error says to take the design out.
- `copies` and `price` stop at 2,147,483,647, as every number does.
- It's a mistake if a printed count, cost or length in cm would pass 10^18, even in "all yarns".
- All the strips of a cloth have the same threads and passes to the centimeter.
- `Band` and `band` are two strips. Some disks ignore capitals, so the close-up of whichever comes
  later in the cloth is numbered, as in strip-band-2.png, on every disk.
- A close-up has square crossings, and shows the strip with no offset. It has no greatest length
  short of PNG's, because it has to show every loose span.
- Without `--zoom`, a crossing's shorter side is 2 pixels, or more in a small sample.
- No number in a design, length in cm, sequence or side of a picture can be over 2,147,483,647, which
  is the most that PNG allows. Below that, only memory and time limit a cloth's size. Take-up is at
  most 100%, and brackets nest less than 500 deep.
- The folder is made before the pictures are drawn, so a run that's stopped may leave it empty.
- Nothing is saved if the design has a mistake, or would be overwritten. Each file is replaced whole.
  Until all the pictures are saved, instructions.txt only says UNFINISHED, so that's what a full disk
  or a power cut leaves. Two runs into one folder take turns, if its disk has locks. In one
  that can't be listed, only one user's runs do, by an empty file named .weave-lock that stays there.
- A leftover may be a folder or a link, even one that leads to a close-up. A line break in its name,
  or a byte that isn't text, is written as an escape such as `\x0a`.
- On a disk that keeps a saved close-up under its old capitals, the instructions still spell its name
  with the strip's new ones, which open the same file there.
