#!/bin/sh
# A motif with the most copies of its shapes has to be planned in seconds.
set -eu

plan() {
  {
    printf '%s\n' 'egg 400 by 400' 'shell white #fff' 'dye red #c00 covers white'
    printf '%s\n' 'lines white width 1' 'motif lace' "$@"
    printf '%s\n' 'band to 40%' 'ground red' 'motifs lace' 'band to 100%'
  } > lace.egg
  timeout 30 "$PROGRAM" lace.egg lace.svg > plan || { echo "too slow, or failed: $*"; exit 1; }
  [ "$(grep -c 'lace, shape' plan)" = $# ]
}

curls='curl white 0,140 0,100 width 0.1 mirrored times 360'
plan "$curls" 'dot white 0,0 width 2'

# The time mustn't depend on which shape comes first, or on there being several busy ones.
petals='petal white 1,10 1,55 width 0.1 mirrored times 360'
lines='line white 0,150 3,160 0,170 3,180 0,190 width 0.1 mirrored times 360'
plan "$curls" "$petals" "$lines"
plan "$lines" "$petals" "$curls"
