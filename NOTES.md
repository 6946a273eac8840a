# Notes

## Open questions
- May an order use a dye twice, or use one that no area keeps? The spec only asks that successive
  baths obey the table, so it may, as with an orange rinse between green and red.
- Is a motif that's crowded away from the tips treated like one near them? Here it is: any motif
  that doesn't fit is shrunk, and then dropped.

## Rules that always hold
1. Each bath covers the color before it, by my table, starting from the bare shell.
2. I wax each area exactly once, while the egg has that area's color. I never wax one that takes
   the final dye.
3. When the wax comes off, every area has the color that I chose.
4. I'm told that no order works only when none does, and the colors named are really at fault.
5. A motif never touches a dividing line or another motif.
6. A motif is never larger than I drew it or smaller than I allow, and I'm told of each one that's
   shrunk or dropped.
7. The pictures show the same waxing as the written plan.
