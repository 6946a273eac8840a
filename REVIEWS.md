# Reviews

The ticket "Stop losing designs and motifs, and wasting baths" fixed or settled all that the two
reviews of 2027-01-08 found.

## 2027-01-08, after the stylus ticket
I read all the code and ran the built program. I found one bug.

### Bug: with a stylus, a motif is dropped where it fits well above its `least`

    egg 58 by 44
    shell white #fff
    dye red #c00 covers white
    stylus 0.6
    lines white width 0.6
    motif seed least 20%
      dot red 0,-3 width 1
    band to 20% in 36 panels
      motifs seed
      rows 2
    band to 100%

**The right answer** is `Dye order: white > red`, with `band 1, row 2, seed: 36 shrunk to 80%`.
README.md says that a motif is dropped "where it would have to shrink below `least`", and this one
needn't. The program itself gives that answer if `least` is raised to 30%, or if the `stylus` line
is taken out. At 80% the dot is 0.8 mm wide, so the stylus has nothing to widen.

**The program** prints `band 1, row 2, seed: 36 dropped`, and "The egg stays white, so it needs no
wax and no dye", and exits with 0. So allowing more shrinking loses the motif and its bath.

It happens with the default `least` too: in 38 panels, row 2 is dropped with no `least`, and shrunk
to 62% with `least 60%`. A `line red 0,-3 0,-6 width 0.6` shows it as well. Every case that I saw
had a stylus, a narrow row near a tip, and a motif drawn to one side of 0,0.

### For the owner to decide
README.md or NOTES.md allows each of these, but they could hurt.
1. **Lines come out well under W on a hen's egg, with no warning.** The notes give 3% at 10 mm, on a
   ball. On the top tip of `egg 58 by 44`, a dot on the sheet is 7% narrower at 10 mm out, 20% at
   20 mm and 34% at 30 mm. With `stylus 0.6`, put `line red 0,2 0,50 width 0.6 times 4` on an
   undivided `band to 45%`. The plan says "shrunk to 70%, fine shapes kept at stylus width", and the
   sheet's lines taper to about 0.35 mm. The ticket says that none is laid out narrower than the
   stylus. Should W hold on the shell?
2. **A rim that's too thin to see can cost a bath, or the whole plan.** With `stylus 0.6`, take
   `dot red 0,0 width 1.6` under `dot white 0,0 width 0.8`, on a black ground. At 37% the red dot is
   left out. At 39% it leaves a rim of 0.012 mm, and the order gains a red bath. If neither red nor
   black covers the other, no order works. Should a rim be judged at the size that it's laid out?
3. **A color can vanish without a word.** At 37% above, the egg has no red at all, and the entry
   says only "fine shapes kept at stylus width". This is the first open question in NOTES.md.
4. **A second design is overwritten if it's given as the sheet.** In a copy of designs/,
   `eggs *.egg` replaced triangles.egg with an SVG, and exited with 0. Should a file that isn't an
   SVG be refused?

### Tried, with nothing found
- 4,000 random designs, with eggs of 5 to 400 mm, every cut and shape, dabs and styluses: no panic,
  no NaN on a sheet, and no run over 5 s.
- 3,000 random tables of up to seven dyes, with dabs, against a separate search: the same orders,
  ties included, and the same verdicts that none works.
- The stylus's refusals and their line numbers.
- Names with XML's own characters, Cyrillic, control characters and keywords; CRLF; and rose.egg cut
  short at every byte.
- The sheet as a link to the design, in a missing folder or on a device; a full standard output; a
  piped design; and a sheet given as the design.
- A sheet in a browser, against its plan, with a dab, curls at stylus width and shapes over a tip.
- 720 places for a motif with 96 strokes, half of which the stylus covers: 2 s.

## 2027-01-08, a second review
I read all the code, and ran the built program where the review above hadn't. I found one bug, with
two effects. It's like the one above, but needs no stylus.

### Bug: with no stylus, a motif that fits at 93% is dropped, or shrunk to 20%

    egg 58 by 44
    shell white #fff
    dye red #c00 covers white
    lines white width 0.6
    motif garland
      petal red 9,6 11,8 width 1 mirrored
      dot red 0,0 width 1
    band to 8%
    band to 13%
      motifs garland
    band to 100%

**The right answer** is `Dye order: white > red`, with `band 2, garland: 1 shrunk to 93%`. The motif
is drawn to follow the band's curve, and is a little too large. README.md says that a motif is
dropped "where it would have to shrink below `least`", which is 50% here. The program itself gives
that answer with any `least` from 70% to 93%, and its sheet shows the copy clear of both rings.

**The program** exits with 0, and:
1. As written, or with any `least` from 21% to 69%, it prints `band 2, garland: 1 dropped`. The red
   bath goes too: "The egg stays white, so it needs no wax and no dye".
2. With `least 20%` or less, it prints `1 shrunk to 20%`, which leaves petals 0.2 mm wide. So a
   decorator who lowers `least` to get her motif back gets specks.

A narrow panel needs no stylus either. Put `dot red 0,-4 width 0.4` in a band from 5% to 15% `in 36
panels`. It's dropped with `least 30%`, and shrunk to 79% with `least 40%`.

Of 3,000 wide motifs in narrow bands near a tip, 98 were kept or came out larger when `least` was
raised. README.md's warning covers only designs with a stylus, and only dropping.

### For the owner to decide
README.md or NOTES.md allows both of these, but they could hurt.
1. **With many dyes, an order can have twice the baths, with no warning.** Take dyes d1 to d15, each
   covering white, a bleach and every lower number, and a bleach that covers all 15. Give 15 panels
   one each as a ground. Listed from d1 up, they take 15 baths. Listed from d15 down, they take 29,
   and the egg is bleached 14 times. Without d15, either listing takes 14. Should the plan say when
   its order may not be the shortest?
2. **A step can list a ground that no picture shows.** On `egg 58 by 44`, with `stylus 0.8` and
   `lines white width 0.8`, put a red band from 50% to 51% between two black ones. The lines leave
   0.005 mm of it. The plan has a red bath, and step 2 lists `band 2, red ground`, but that row's
   pictures show no new wax, and the finished egg shows no red. If black doesn't cover red, no order
   works. Should a ground need 0.05 mm, as a shape does?

### Tried, with nothing found
- The sheet's outlines against a separate model, on a ball: 5,800 shapes at a tip, many with an edge
  or a corner right on it, and 2,800 larger ones in all six views. Two sampled points differed, both
  in curls 10 mm wide with a radius of 1 mm or less.
- The dividing lines of 1,100 designs against a separate model, with seven eggs, one to six repeats
  of each cut, and lines up to 4 mm wide: no sampled point was wrong by 0.2 of a pixel.
- 1,500 designs against the same turned upside down: the same sizes, to 1%.
- A curl under an equal or wider one, at 54 sizes, which is always refused.
- 60 dyes that all clash: each of the 1,770 pairs is named.
- Latin-1, UTF-16 and bare CRs; `nan`, `inf` and a decimal comma; names with U+FFFF, direction marks
  or 5,000 letters; `-` or a folder as either file; and the sheet as a hard link to the design.
- Times: 3 s for a polygon of 50,000 corners, or for 360 by 360 motifs; 11 s for two motifs of 864
  curls on an ostrich egg; and 52 s for 720 curls of radius 300 mm on a 400 mm ball.
