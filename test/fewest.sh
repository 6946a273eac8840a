#!/bin/sh
# The fewest baths are promised for up to 14 dyes. Here nearly every dye covers every other, so the
# search is as large as it gets, and taking the dyes as they're listed would cost one bath more.
set -eu

dyes=$(seq -f 'dye%g' 1 12 | tr '\n' ' ')
{
  echo 'egg 58 by 44'
  echo 'shell white #fff'
  for dye in $dyes dye13; do echo "dye $dye #c00 covers white $dyes dye13 dye14"; done
  echo "dye dye14 #c00 covers white $dyes"
  echo 'lines white width 0.5'
  echo 'band to 100% in 14 panels'
  echo "  ground $dyes dye13 dye14"
} > many.egg

"$PROGRAM" many.egg many.svg > plan
[ "$(head -n 1 plan | sed 's/ > / /g')" = "Dye order: white ${dyes}dye14 dye13" ]
[ "$(sed -n 2p plan)" = '' ]
