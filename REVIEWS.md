# Reviews

## 2027-01-09, at c8f45ad

One bug was found, which is a long wait. No crossing, count, warning or cost was wrong.

### What was tried
- 2,000 random designs, against a model written for this review. They had nested sequences, large
  offsets, orders, mills, supplies, names that look like keywords, accents typed both ways, CR LF and
  a byte-order mark. In 1,290, every pixel of cloth.png, every table and warp in the instructions,
  YARN, TO BUY and every warning matched. The other 710 were rightly refused as too long for a warp.
- Badly written lengths, 2,147,483,647 copies on a mill, deep brackets, a design that's too large for
  memory, a design given twice over, and one cut short at each byte. Each ended as README.md says.
- Links at the names that it saves, a linked design or folder, a design from a pipe, its own output
  as the design, and two runs at once. No leftover was changed, and no folder was left mixed.
- Cloths of full size, and a strip with 320 frames and 2,800 different lifts.

### Bug: a forgotten supply takes minutes to be reported
This makes a cloth of 24 strips, each 10 cm by 360 cm, with a weft that doesn't repeat. Yarn `a` has
a supply, and `b` has none.

    { printf 'yarn a = #1b2559\nyarn b = #e3aa2e\nsupply a {\ncone = 2500 m\nprice = 4200\n}\n'
      for i in $(seq 24); do
        printf "strip s$i {\nwarp = a*320\nthreading = 1..4\nweft = a*$((i*100)) b*$((5040-i*100))\n"
        printf 'lifts = [1 3] [2 4]\n}\n'
      done
      printf "cloth {\nstrips = $(seq -f s%g -s ' ' 24)\nlength = 360 cm\n"
      printf 'threads_per_cm = 32\npasses_per_cm = 14\n}\n'; } > tmp/wide.weave
    time tmp/main tmp/wide.weave tmp/wide

- **Right answer:** the mistake within a second or so, since it's plain from the design and nothing
  is saved. Another mistake in the same design, `longest_warp = 1 m`, is reported in 0.004 s.
- **What it did:** it worked in silence for 3 min 33 s, and then printed "b needs a supply, since
  another yarn has one". The message names just one yarn, so each forgotten supply costs another wait.

### For the owner to decide
Each of these was seen, and could be as you want it.

1. **Should pieces be rounded up to a centimeter before a warp is measured?** It can cost a turn or a
   whole warp. 100 pieces of 45 cm, with 10% take-up and 50 cm of waste, take just 50 m. But with
   `mill_turn = 2 m` they're wound as 52 m, and with `longest_warp = 50 m` they go on two warps.
2. **Should pieces be shared evenly, even where that wastes a turn?** 16 pieces of 200 cm, with
   `longest_warp = 30 m` and `mill_turn = 2 m`, are wound as 8 and 8, on 40 m. 9 and 7 would take 38 m.
3. **Should a close-up's marks show on any yarn?** With examples/loose.weave's lifts on a fuchsia warp
   (#ff1493), the pink marks can't be seen. With #ff1fb4, the file is byte for byte that of a strip
   with no warning. Also, the dots of a span on the back are lost under the solid marks of spans that
   cross it on the face. The printed warnings are right in both cases.
4. **Should it look for prices in the rest of the weavers' folder?** It only notices the design that
   it's run on. It says nothing of a copy of the design there, or of `> FOLDER/summary.txt`, which
   puts TO BUY there.
5. **Should it replace an instructions.txt that it didn't write?** It does so without a word, so notes
   that you've added to that file are lost on the next run.
6. **Should it warn before a very long run?** With both supplies, the cloth above takes 3 min 34 s and
   saves 662 MB. examples/order.weave, with `200 m` typed for `200 cm` and no longest warp, takes 86 s.
7. **Should warnings go by the cloth's length?** `lifts = 1*5 2*5` on `threading = 1..2`, for 5 passes,
   binds no warp thread and gets no warning. `lifts = (1 2)*10 1*8`, for 10 passes, is warned of a span
   that's never woven. Both need a sample that's shorter than its lifts.

## 2027-01-09, second review, at ffbdb88

One more long wait was found, of the same kind as the first, which is still there, since no code has
changed. There was no panic, no lost file and no wrong answer.

### What was tried
- 9,922 designs with up to three slips each, such as a lost sign, an odd number or an invisible
  character. 2,768 were woven. The rest exited with 1 and one line, and saved nothing. Only how they
  ended was checked.
- Designs that are large in one way: 5,000 yarns, 2,000 strips, 500 offsets in an order of a million,
  3,000 chained `let`s, 100,000 passes written out, and 32 pieces of 550 cm. None took over 5 s.
- Sixteen pictures, up to 72,000 pixels wide and 3,200,000 long, all opened in Go's PNG reader.
- Ctrl-C, a hang-up and two kinds of kill as each of four files was saved, and a limit on file size.
  Each left the old files or UNFINISHED, and the next run mended the folder and left no stray file.
- Options in any order, odd folder names, full or closed output, output sent to instructions.txt, a
  backup made of hard links, very long strip names, and designs in UTF-16 and Latin-1.

### Bug: a folder that can't be used takes a minute and a half to be reported
Make tmp/wide.weave as in the review above, but with no supply, so that it's a sound design. Then name
a file where the folder should be:

    touch tmp/taken
    time tmp/main tmp/wide.weave tmp/taken

- **Right answer:** "can't save tmp/taken: it isn't a folder" within a second or so, since that's so
  from the start. A small design gets that answer at once.
- **What it did:** it worked in silence for 1 min 31 s, and then said so, exited with 2 and kept none
  of the work. It's the same if the design's own name is given as the folder.

### For the owner to decide
Each of these was seen, and could be as you want it. They go on from the seven above.

8. **Should a warning give the passes of the piece that's woven?** In examples/loose.weave, set
   `strips = rib@6`. The instructions warn of passes 10-15, and just below say to count passes "from
   the start of a piece". In that piece the span is on passes 4-9. Only NOTES.md says why.
9. **Should a miscount between `weft` and `lifts` be pointed out,** as one between `warp` and
   `threading` is? In examples/order.weave, change the last `plain*70` to `plain*69`. With 352 wefts
   and 350 lifts, the inlay slips two passes further from its lurex in each repeat. Nothing is said.
10. **Should seams and cutting be allowed for?** Twelve pieces of 10 cm are called 120.0 cm wide when
    "sewn side by side". A warp of 29.10 m is just 13 pieces and the loom waste, with nothing between
    them for a hem or a fringe. Only NOTES.md says so.
11. **Should every kind of line break end a comment?** In examples/order.weave, put a comment before
    `copies = 40`, and end it with a lone CR or with U+2028, Unicode's line separator. The setting is
    taken as part of the comment, so it buys 5 cones for one cloth, and not 190. ORDER does say
    "1 cloth". After anything but a comment, a lone CR doesn't end a line either.
12. **Should a slow run replace the files of one that began later?** Start examples/order.weave with
    `20 m` typed for `200 cm`, mend the design, and run it again into the same folder. Both succeed, and
    the weavers' folder ends up with the 20 m cloth, since the first run finishes last.
13. **Should a link in the folder be accepted as the design?** If d.weave is a link to a design that's
    kept elsewhere, `weave d.weave out` works. `weave d.weave .` exits with 2, "access is denied", and
    advice to edit package.stet, which a user can't follow.
