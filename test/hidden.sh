#!/bin/sh
# A hidden shape has to be refused within two seconds.
set -eu

# Takes the position of the hidden shape, and then the motif's shapes.
refuse() {
  line=$(($1 + 5))
  shift
  {
    printf '%s\n' 'egg 58 by 44' 'shell white #fff' 'dye red #c00 covers white'
    printf '%s\n' 'lines white width 0.6' 'motif lace' "$@"
    printf '%s\n' 'band to 100% in 4 panels' 'motifs lace'
  } > lace.egg
  code=0
  timeout 2 "$PROGRAM" lace.egg lace.svg > plan 2> err || code=$?
  [ $code = 2 ] && grep -q "line $line: none of this shape would show" err && return
  echo "too slow, or not refused (exit code $code): $(sed -n "${line}p" lace.egg)"
  exit 1
}

copies() { yes "$2" | head -n "$1"; }

curls='curl white 0,2 0,7 width 0.3 mirrored times 360'
refuse 2 "$curls" 'dot red 0,0 width 1' 'dot white 0,0 width 2'
refuse 1 'dot red 0,0 width 1' "$(copies 800 'line white 0,-100 0,100 width 2')"

# The time mustn't depend on whether the busy shapes are under the hidden one, over it or beside it,
# or are hidden themselves.
petals='petal white 0,1 1,9 width 1 mirrored times 360'
lines='line white 0,1 1,3 0,5 1,7 0,9 width 0.2 mirrored times 360'
wedges='polygon white 0,0 0,9 1,9 mirrored times 360'
for busy in "$curls" "$petals" "$lines" "$wedges"; do
  refuse 2 "$busy" 'dot red 0,5 width 1' 'dot white 0,5 width 2'
  refuse 1 'dot red 0,5 width 1' "$busy"
  refuse 1 'dot red 20,0 width 1' "$busy" 'dot white 20,0 width 2'
  refuse 1 "$busy" 'dot red 0,0 width 30'
  refuse 1 "$busy" "$busy"
done

# Nor on the shapes being the largest, or on how many have to be passed first.
longest='line white -400,-400 400,400 width 400'
refuse 1 "$longest" "$(copies 800 "$longest")"
refuse 1 'dot red 0,0 width 400' "$(copies 800 'line white 0,-400 1,400 width 1')" "$longest"
refuse 801 "$(seq -f 'line white 0,0 0,10 width 0.1 turn %g' 0.45 0.45 360.1)" \
  'dot red 0,0 width 1' 'dot white 0,0 width 19.8'
refuse 801 "$(seq -f 'line white 0,0 0,199 width 0.1 turn %g' 0.45 0.45 360.1)" \
  'dot red 0,0 width 1' 'dot white 0,0 width 397.8'
