#!/bin/sh
# A hidden shape has to be refused within two seconds.
set -eu

# Takes the position of the hidden shape, and then the motif's shapes.
refuse() {
  line=$(($1 + 5))
  shift
  {
    printf '%s\n' 'egg 58 by 44' 'shell white #fff' 'dye red #c00 covers white'
    printf '%s\n' 'lines white width 0.6' 'motif lace' "$@"
    printf '%s\n' 'band to 100% in 4 panels' 'motifs lace'
  } > lace.egg
  code=0
  timeout 2 "$PROGRAM" lace.egg lace.svg > plan 2> err || code=$?
  [ $code = 2 ] && grep -q "line $line: none of this shape would show" err && return
  echo "too slow, or not refused (exit code $code): $(sed -n "${line}p" lace.egg)"
  exit 1
}

copies() { yes "$2" | head -n "$1"; }

curls='curl white 0,2 0,7 width 0.3 mirrored times 360'
refuse 2 "$curls" 'dot red 0,0 width 1' 'dot white 0,0 width 2'
refuse 1 'dot red 0,0 width 1' "$(copies 800 'line white 0,-100 0,100 width 2')"
