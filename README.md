# Wax and Dye Eggs

On a wax-resist egg, each area keeps the color that it had when wax covered it. The `eggs` command
plans such an egg for you. In a text file, you describe the egg, its dividing lines, its motifs and
which of your dyes cover which. The command fits the motifs into the curved fields, finds an order
of dyes, and tells you what to wax before each bath.

## Planning an egg

This design is in designs/flower.egg. It has ten red panels, with eight rows of flowers in each.

    egg 58 by 44
    shell white #fbf6ea
    dye gold #f2b61d covers white
    dye red #b81d24 covers white gold
    lines white width 0.6

    motif flower least 40%
      petal gold 0,0.8 0,4 width 1.8 times 6
      dot white 0,0 width 1.6

    band to 100% in 10 panels
      ground red
      motifs flower
      rows 8

From the top of this project, build the command. Then give it the design, and a name for the sheet
of pictures that it will save:

    stet build -o tmp/eggs
    tmp/eggs designs/flower.egg tmp/flower.svg

The second command prints the plan:

    Dye order: white > gold > red

    1. Wax what stays white, then dye the egg gold.
       - band 1, flower, shape 2 (dot)
       - dividing lines
    2. Wax what stays gold, then dye the egg red.
       - band 1, flower, shape 1 (petal)
    3. Melt the wax off. Whatever was left bare is red.

    Crowded motifs:
       - band 1, row 1, flower: 10 dropped
       - band 1, row 2, flower: 10 shrunk to 88%
       - band 1, row 7, flower: 10 shrunk to 93%
       - band 1, row 8, flower: 10 shrunk to 40%

The panels narrow toward the tips, so the flowers there were shrunk or dropped. Open tmp/flower.svg
in a browser to see the sheet. It has four side views and two end views of what to wax or dab at
each step, and of the finished egg. There are two fuller designs to try, in designs/rose.egg and
designs/triangles.egg.

If no dye order works, the command names the colors at fault, leaves the sheet alone and exits with
code 1. It exits with 2 for a mistake in the design or the command line, and with 3 if it can't
write its output.

The sheet replaces an existing file only if the name that you give ends in `.svg`, in capitals or
not. For any other ordinary file, the command prints no plan, changes nothing and exits with 2.

## A design's lines

Lengths are in millimeters, and angles in degrees clockwise. `//` begins a comment. The parts in
brackets are optional, and go in the order shown.

| Line | Meaning |
|-|-|
| `egg LENGTH by WIDTH [widest 55%]` | `widest` is how far down its length the egg is widest. |
| `shell NAME COLOR` | The bare egg. A COLOR is `#rrggbb` or a CSS name. |
| `dye NAME COLOR covers NAME...` | A dye, and the colors that it can go straight over. |
| `dab NAME...` | One to six dyes that you're willing to dab on. There's at most one such line. |
| `stylus W` | The finest line of wax that you can lay. There's at most one such line. |
| `lines NAME width W [gap 0.4]` | The dividing lines' color, and how far motifs keep from them. |
| `motif NAME [least 50%]` | Its shapes follow. Each copy has the largest whole percent, from `least` to 100, at which it fits, and is dropped if there's none. |
| `band to N% [in COUNT CUT]` | Bands go from the top tip down to 100%, by tape measure, with a ring between each two. |

**Shapes** are drawn around 0,0, with y toward the top tip. Later ones lie over earlier ones. Each
can end with `[mirrored] [turn ANGLE] [times N]`, where `times` repeats it in a circle about 0,0.

| Shape | Points |
|-|-|
| `polygon NAME X,Y X,Y X,Y...` | its corners |
| `line NAME X,Y X,Y... width W` | the pen's path |
| `dot NAME X,Y width W` | its center |
| `petal NAME X,Y X,Y width W` | its base and its tip |
| `curl NAME X,Y X,Y width W` | where a spiral starts, and its center |

A shape is refused if it's flat, or if later shapes cover all of it. For this, dots and the ends of
lines and curls are truly round, and other edges are as the sheet draws them. A shape is accepted
if, at the size that you drew it, a patch or rim of it at least 0.05 mm thick is left uncovered. A
thinner sliver may go either way.

**A cut** is repeated around its band, starting at the front and going to the right. A band with no
cut is one field, and if it's at one tip, its motif sits on that tip.

| Cut | Fields in each repeat |
|-|-|
| `panels` | one, between upright lines |
| `spaces` | one, with no lines beside it |
| `slants` | one, between leaning lines |
| `zigzags` | a triangle that points up, then one that points down |
| `diamonds` | a diamond, then the triangles above and below its right corner |
| `crosses` | four triangles, clockwise from the top |
| `stars` | eight triangles, clockwise from the top |

A band is refused if the lines hide one of its fields, or leave it less than 0.02 mm thick at its
thickest. It's accepted if they leave 0.05 mm of each, and between the two it may go either way.

Under a band, `ground NAME...`, `motifs NAME...` and `turns ANGLE...` are dealt out to its fields in
rotation, with `-` for no motif. A list with more entries than the band has fields is refused, and
a `-` counts as an entry. `rows N` repeats a field's motif N times down it. Rows aren't fields.

## Dabs

A dye on the `dab` line can be put on with a toothpick, in place of a bath, if only motifs' shapes
have its color. It goes on at the last point where the whole egg has a color that it covers, and is
waxed straight away. If you add the line `dab gold` to the flower design, the plan begins:

    Dye order: white > red
    Dabs: gold on white

    1. Wax what stays white.
       - band 1, flower, shape 2 (dot)
       - dividing lines
    2. Dab gold on these and wax them, then dye the egg red.
       - band 1, flower, shape 1 (petal)

The order has the fewest baths, and then the fewest dabbed dyes, so a listed dye may still be a bath.
On the sheet, a dab's key has two swatches: the paint that marks its areas, and then the dye.

If no order works even with dabs, you're told each color and pair that dabbing can't save. If there
are none, you're told one group that can't be had together, though it could without any one member.

## Many dyes

With 14 dyes or fewer, the order always has the fewest baths and dabs. With more, there may be too
many orders to try. You still get one that works, but if the program can't be sure that it's the
best, it prints this straight after `Dye order:` and any `Dabs:` line:

    This order may not be the shortest.

Listing your dyes in the order that you'd expect to use them may then give a shorter one.

## Your stylus

With a `stylus W` line, a design is refused if its `lines`, or any `line`, `curl` or `dot`, is less
than W wide. In a shrunk copy of a motif, those shapes stop thinning at W, though their points still
move in. Petals and polygons shrink as usual. If you add `stylus 0.6` to the flower design, and change
the dot's width to 1.2, the last entry is:

       - band 1, row 8, flower: 10 shrunk to 40%, fine shapes kept at stylus width

A shape that shrinks to exactly W doesn't call for that ending. The wider shapes have to fit too, so
a motif may shrink further than it did, or be dropped.

A shape is left out of a copy if later ones wholly cover it, or if all that would show of it is
within 0.02 mm of later ones that are kept at stylus width. It then calls for no bath or dab there,
and the plan doesn't mention that it's gone. One that shows a patch or rim 0.05 mm thick always
stays, and a sliver between the two may go either way. Both are measured on the flat motif, at the
copy's own size.

Your stylus's width holds on the flat motif, and doesn't allow for the shell's curve. Bending a motif
onto the shell narrows what's far from its center: on a ball 44 mm across, by up to 1% at 5 mm out,
and about 3% at 10 mm. A tip narrows it more: on the top of a 58 by 44 egg, by about 7% at 10 mm
out, and 20% at 20 mm.

## What's proved and what's only tested

A rule that's proved holds for every design, whenever the program finishes. The proofs don't rule
out a crash. A rule that's only tested has held on all the examples that were tried.

The proofs are about the plan that the program works out. Reading your design, wording the steps and
messages, and drawing the sheet are only tested, and so is every measurement on the curved shell.
Below, an area is a ground, one shape of a motif in a band, or the dividing lines.

### Baths and wax

These rules are proved:
- If you follow the steps, dabs included, each area ends up in its color.
- Each bath covers the color before it, starting from the shell, and the steps go through just those
  baths. The search for a shorter order isn't proved, so its answer is checked on every run.
- An area that takes the final dye is never waxed. Any other is listed in just one step: the one
  that dabs it, or else the first in which the egg has its color. No step lists a name twice.
- A dye is dabbed only if it's on the `dab` line and isn't a bath. It goes only on shapes of its own
  color, at the last point where the egg has a color that it covers.
- If you're told that no order works, then none does, even with dabs, and however many dyes you
  have. Each color, pair or group that's named is impossible by itself, and a group could be had
  without any one member.

These are only tested:
- Each area has the place and the color that you chose, and only a motif's areas count as shapes.
- The order has the fewest baths and dabs, or else says that it may not.
- You wax before you dab, the dabs come in the order of the `dye` lines, and each list is printed
  under its own step.
- Every color and pair at fault is named, and a group is named only if there are none.

### Motifs

These rules are proved:
- Each copy has the largest size, from `least` to 100%, that passes the program's test of fit. It's
  dropped only if no such size passes. Lowering `least` doesn't change the size of a copy that was
  kept.
- Every shape in a copy is placed at that copy's size, or is left out as covered. It's left out only
  if a later shape was kept at stylus width.
- On the flat motif, a copy's lines, curls and dots are at least as wide as your stylus, to a
  billionth of a millimeter. None is widened beyond that, and no other shape is widened.
- When a shrunk or dropped copy is counted for `Crowded motifs:`, it's counted once, under its own
  size. It's marked as having fine shapes just if one of them was widened.
- A design is never planned if a band has more grounds, motifs or turns than fields.

These are only tested:
- The test of fit passes motifs that have room. It keeps them off each other, and at least half of
  `gap` from the lines.
- A list that isn't too long is dealt out, so that each row of each field gets the right motif at
  the right turn. Every crowded copy gets counted.
- On the shell, a copy measures the percent that's reported, or up to 0.4 of a percent less.
- Hidden shapes and fields are refused or left out by the limits of 0.02 and 0.05 mm given above.
- A design with widths finer than your stylus is refused. A widened shape keeps its points, and one
  that shrinks to exactly your stylus's width is left alone.

### The pictures

Nothing about the pictures is proved. These rules are only tested:
- Each view shows the wax and the colors that the printed steps put there. The tests don't look at
  the shading, or right at an area's edge or a picture's rim.
- The hairline around an area stays beside it, and a legend has just the paints that its pictures
  use, besides a dab's dye.
- New wax stands out on an egg that has had up to 20 colors, and on one with six dabs.

### Your files

These rules are proved:
- No file is changed unless a plan was found.
- The sheet is saved only under a name that ends in `.svg`, to standard output or error, or where
  the program has just looked and found no ordinary file. It wouldn't see a file that another
  program made in between.

The program checks on every run that the sheet isn't the design's own file. That it accepts new
files and devices is only tested, as are its exit codes.

## Changing the program

Run `stet prove --thorough` for the proofs, and `stet test --thorough --scripts` for the tests. A
module's tests are beside it in src/, those of the whole command are in src/main.tests and
src/command/, and the scripts in test/ try the built program on real files and large designs.
NOTES.md has the rules that must always hold, and the finer points that this page leaves out.
