#!/bin/sh
# Six dabs among 69 dyes, which is too many to search for the fewest baths, and too many to try each
# choice of colors for the dabs to go on.
set -eu

names() { seq -f 'dye%g' "$1" "$2" | tr '\n' ' '; }

# Any of the first 60 dyes can follow any other. The three ends follow dye1, and not each other.
# Green, blue and pink can each go on two of the ends, and $1 may give pink the third.
design() {
  echo 'egg 58 by 44'
  echo 'shell white #fff'
  for dye in $(names 1 60); do echo "dye $dye #c00 covers white $(names 1 60)"; done
  for end in end1 end2 end3; do echo "dye $end #00c covers dye1"; done
  echo "dye gold gold covers $(names 31 40)"
  echo "dye lime lime covers $(names 41 50)"
  echo "dye teal teal covers $(names 51 60)"
  echo 'dye green green covers end1 end2'
  echo 'dye blue blue covers end2 end3'
  echo "dye pink pink covers end1 end3 $1"
  echo 'dab pink blue green teal lime gold'
  echo 'lines white width 0.2'
  echo 'motif beads'
  y=0
  for dye in gold lime teal green blue pink; do echo "  dot $dye 0,$((y += 1)) width 0.5"; done
  echo 'band to 100% in 30 panels'
  echo "  ground $(names 1 30)"
  echo '  motifs beads'
}

design end2 > many.egg
timeout 20 "$PROGRAM" many.egg many.svg > plan
head -n 1 plan | grep -q ' > end2$'
sed -n 2p plan | grep -q 'green on end2, blue on end2, pink on end2$'
[ "$(sed -n 3p plan)" = 'This order may not be the shortest.' ]
[ "$(grep -c '^[0-9]*\. Dab ' plan)" = 6 ]
[ "$(grep -c 'id="stage-' many.svg)" = "$(grep -c '^[0-9]*\. ' plan)" ]

design '' > stuck.egg
code=0
timeout 20 "$PROGRAM" stuck.egg stuck.svg 2> err || code=$?
[ "$code" = 1 ]
[ "$(cat err)" = 'eggs: no dye order works: no order gives all of green, blue and pink' ]
