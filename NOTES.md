# Notes

## Open questions
None.

## Rules that always hold
1. Each bath covers the color before it, by my table, starting from the bare shell.
2. I wax each area exactly once: while the egg has that area's color, or straight after its one dab
   and before any further bath. I never wax one that takes the final dye.
3. A dab goes only on bare shapes of its own color, while the egg has a color that it covers.
4. When the wax comes off, every area has the color that I chose.
5. However many dyes I have, I'm told that no order works only when none does, dabs included, and
   the colors named are really at fault.
6. My order has the fewest baths and dabs, or I'm told that it may not.
7. A shape that later ones wholly cover never costs me a bath, and is never the reason that no order
   works.
8. In a design that's planned, every ground, motif and turn that I list under a band is dealt to at
   least one field.
9. A motif never touches a dividing line or another motif.
10. Each copy is as large as fits, but never larger than I drew it or smaller than I allow. So
    lowering `least` never drops it or makes it smaller.
11. On the flat motif, at each copy's own size, no line, curl or dot is narrower than my stylus.
12. I'm told of each copy that's shrunk or dropped, and of just those in which a shape was kept from
    getting thinner.
13. The pictures show the same waxing as the written plan.
14. No existing file is replaced unless I named it as an `.svg` sheet.

## Other rules

### Designs
- Lengths are from 0.1 to 400 mm, and counts from 1 to 360. An egg's width is from a third of its
  length to all of it, and `widest` is from 30% to 70%.
- A control character in a name is read as U+FFFD.
- A band with no `ground` keeps the shell's color.
- A turn that falls on a field with no motif counts as dealt.
- A line or a curl whose points are all the same is flat, and isn't taken as a dot.
- A patch is as thick as the widest circle that fits in it. Each field's ground is measured by itself,
  even among `spaces`, and a cap's is measured right across the tip. An egg with no lines is exempt.
- Lines that reach a tip end there in a round dot of their own width.

### Motifs
- A crowded motif is shrunk as a whole, or dropped, wherever it is on the egg.
- A motif sits in the middle of its field or row, or where there's most room if that's a triangle or
  touches a tip. It's never to one side of a symmetric field.
- A motif keeps as far from the unseen borders of rows and spaces as from a line's center.
- A shape that's left out of a copy covers nothing there, though the copy is fitted as if it had it.
  If it's left out of every copy in a band, no step lists it for that band.
- A shape that shrinks to within a trillionth of a millimeter of my stylus's width is exactly that wide.

### Baths and dabs
- Among the shortest orders, a tie goes to the dye that's listed first. With more than 14 dyes it may
  go another way.
- An order may use a dye twice, or pass through one that no area keeps, even one on the `dab` line.
  It may have a bath just to give a dab something to go on.
- The shell's color can't be a bath. To bleach, list the bleach as a dye.
- A color that only dropped motifs have needs no bath and no dab. An egg that's all shell color
  needs no wax.
- A dab may go on the bare shell, or after the final bath. It never goes on another dab, and the next
  bath needn't cover it.
- At a color that has dabs, I wax first, and then dab each dye in the order of the `dye` lines. Each
  of those is a numbered step.

### The sheet
- A dab's row marks its areas as new wax. They're bare before it, and show their dye after it.
- New wax stands out from every color that the egg has had, and every dye that's been dabbed so far.
- A row's legend has no "leave bare" if every area is waxed by the end of that step.
- The pictures have a fixed size. Every egg is drawn 280 pixels long, and each area 0.2 of a pixel
  too wide all round, so a gap of under 1/700 of the egg's length doesn't show.
- The sheet never replaces the design itself, whatever its name. A link goes by the name that I give,
  and not by its target's. `/dev/stdout` and `/dev/stderr` are devices even if I send them to a file.
- A mistake in the design, or that no order works, is reported ahead of a file that can't be replaced.
