#!/bin/sh
# Fills the most rows of the largest egg with a motif that's shrunk so far that its white lines, at
# stylus width, cover its red ones in every copy.
set -eu

cat > fine.egg <<END
egg 400 by 400
shell white #fff
dye red #c00 covers white
dye black #000 covers white
stylus 0.1
lines white width 0.1 gap 0.1
motif cross least 1%
  line red 0,0 0,50 width 1 times 4
  line white 0,0 0,50 width 0.5 times 4
band to 100% in 4 panels
  ground black
  motifs cross
  turns 0 10 20 30
  rows 360
END

timeout 30 "$PROGRAM" fine.egg fine.svg > plan
[ "$(head -n 1 plan)" = 'Dye order: white > black' ]
[ "$(grep -c 'shape 1' plan)" = 0 ]
[ "$(grep -c ': 4 shrunk to 1%, fine shapes kept at stylus width$' plan)" = 360 ]
[ "$(tail -n 1 fine.svg)" = '</svg>' ]
