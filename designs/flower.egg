egg 58 by 44
shell white #fbf6ea
dye gold #f2b61d covers white
dye red #b81d24 covers white gold
lines white width 0.6

motif flower least 40%
  petal gold 0,0.8 0,4 width 1.8 times 6
  dot white 0,0 width 1.6

band to 100% in 10 panels
  ground red
  motifs flower
  rows 8
