#!/bin/sh
# Plans the largest egg, with the most repeats, and more dyes than the search for the fewest baths
# can finish with.
set -eu

dyes=$(seq -f 'dye%g' 1 40 | tr '\n' ' ')
{
  echo 'egg 400 by 400'
  echo 'shell white #fff'
  for dye in $dyes; do echo "dye $dye #c00 covers white $dyes"; done
  echo 'lines white width 0.1 gap 0.1'
  echo 'motif seed least 20%'
  echo '  dot white 0,0 width 3'
  echo 'band to 100% in 360 panels'
  echo "  ground $dyes"
  echo '  motifs seed'
  echo '  rows 60'
} > large.egg

"$PROGRAM" large.egg large.svg > plan
[ "$(grep -c 'then dye the egg' plan)" = 40 ]
grep -q 'row 1, seed: 360 dropped' plan
grep -q 'row 60, seed: 360 dropped' plan
[ "$(grep -c 'row 30,' plan)" = 0 ]
[ "$(grep -c 'id="stage-' large.svg)" = 41 ]
[ "$(tail -n 1 large.svg)" = '</svg>' ]
