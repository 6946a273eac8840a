# Notes

## Open questions
None.

## Rules that always hold
1. Each bath covers the color before it, by my table, starting from the bare shell.
2. I wax each area exactly once, while the egg has that area's color. I never wax one that takes
   the final dye.
3. When the wax comes off, every area has the color that I chose.
4. I'm told that no order works only when none does, and the colors named are really at fault.
5. A motif never touches a dividing line or another motif.
6. A motif is never larger than I drew it or smaller than I allow, and I'm told of each one that's
   shrunk or dropped.
7. The pictures show the same waxing as the written plan.
8. In a design that's planned, every ground, motif and turn that I list under a band is dealt to at
   least one field. A list with more entries than the band has fields is refused.
9. A shape that later ones wholly cover never costs me a bath, and is never the reason that no order
   works.

## Other rules
- The order has the fewest baths, and a tie goes to the dye that's listed first. With more than 14
  dyes it may have more baths than it needs.
- An order may use a dye twice, or pass through one that no area keeps.
- A color that the egg has twice is waxed the first time.
- A color that only dropped motifs have needs no bath. An egg that's all shell color needs no wax.
- A band with no `ground` keeps the shell's color.
- A turn that falls on a field with no motif counts as dealt.
- The shell's color can't be a bath. To bleach, list the bleach as a dye.
- A shape that wouldn't show, or a band with a field that the lines would hide, is refused, since
  it could call for a bath that leaves no trace.
- A shape shows if a patch or rim of it at least 0.05 mm thick is uncovered, at the size that I drew
  it. A thinner sliver may go either way. Any sliver of a ground shows, and gets its bath.
- A line or a curl whose points are all the same is flat, and isn't taken as a dot.
- A crowded motif is shrunk or dropped wherever it is on the egg.
- A motif is shrunk as a whole, lines included, by whole percents. It sits in the middle of its field
  or row, or where there's most room if that's a triangle or touches a tip. It's never to one side
  of a symmetric field.
- Lines that reach a tip end there in a round dot of their own width.
- A motif keeps as far from the unseen borders of rows and spaces as from a line's center.
- Lengths are from 0.1 to 400 mm, and counts from 1 to 360. An egg's width is from a third of its
  length to all of it, and `widest` is from 30% to 70%.
- A control character in a name is read as U+FFFD.
- The sheet's pictures have a fixed size. Every egg is drawn 280 pixels long, and each area 0.2 of a
  pixel too wide all round, so a gap of under 1/700 of the egg's length doesn't show.
- The sheet replaces any file of its name, except the design itself.
