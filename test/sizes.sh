#!/bin/sh
# Every size of a motif with the most copies of a shape is tried in the most rows, at eight turns.
# That takes a fraction of a second, so long as a size that's far too large is ruled out quickly.
set -eu

cat > busy.egg <<END
egg 58 by 44
shell white #fff
dye red #c00 covers white
stylus 0.6
lines white width 0.6
motif lace least 1%
  curl red 0,5 0,3 width 0.6 mirrored times 360
band to 100% in 8 panels
  motifs lace
  turns 0 1 2 3 4 5 6 7
  rows 360
END

timeout 20 "$PROGRAM" busy.egg busy.svg > plan
[ "$(grep -c 'lace: 8 dropped$' plan)" = 360 ]
