// A hen's egg with a belt of eight-pointed roses, and leaves that dwindle toward the top tip.
egg 58 by 44 widest 56%

shell white #fbf6ea
dye yellow #f7c520 covers white
dye green #3f9b4b covers white yellow
dye orange #f0801c covers white yellow green
dye red #c4211d covers white yellow orange
dye black #1c1618 covers white yellow green orange red

lines white width 0.5 gap 0.3

motif rose least 60%
  polygon white 0,0 2.9,7 0,11.6 -2.9,7 turn 22.5 times 8
  polygon red 0,1.4 2.3,6.95 0,10.6 -2.3,6.95 turn 22.5 times 4
  polygon orange 0,1.4 2.3,6.95 0,10.6 -2.3,6.95 turn 67.5 times 4
  dot yellow 0,0 width 3
  dot yellow 0,9.8 width 1.4 times 4
  petal green 6.2,6.2 11,11 width 2.4 times 4

motif sprig least 35%
  petal green 0.2,-1.6 3.6,0.8 width 1.5 mirrored
  petal yellow 0,-1.1 0,1.8 width 1.2

motif seed
  dot white 0,0 width 1.2

motif horns
  curl yellow -2.6,9.4 0.6,9.4 width 0.55 times 8
  line yellow 0,0 -2.6,9.4 width 0.55 times 8
  dot white 0,0 width 6
  dot red 0,0 width 5
  dot white 0,13 width 1.1 turn 25 times 8

band to 30% in 10 panels
  ground black
  motifs sprig
  rows 5

band to 37% in 16 zigzags
  ground red yellow
  motifs seed -

band to 71% in 4 panels
  ground black
  motifs rose

band to 78% in 16 zigzags
  ground yellow red
  motifs - seed

band to 100%
  ground black
  motifs horns
