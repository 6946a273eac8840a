// A goose egg with the traditional 48 triangles on its belly, and pinwheels at its tips. Red can't
// cover blue, so the plan goes by way of an orange rinse that no area keeps.
egg 86 by 58 widest 54%

shell white #fbf6ea
dye gold #f2b61d covers white
dye blue #2a8fc4 covers white gold
dye orange #f0801c covers white gold blue
dye red #b81d24 covers white gold orange
dye plum #35122e covers red

lines white width 0.7 gap 0.4

motif sun least 40%
  polygon gold -1,2.4 0,5 1,2.4 times 10
  dot gold 0,0 width 4
  dot red 0,0 width 2.4

motif flower least 40%
  petal white 0,0.8 0,4 width 1.7 times 6
  dot gold 0,0 width 1.6

motif drop least 30%
  dot white 0,0 width 3

band to 22% in 12 slants
  ground plum red
  motifs drop -
  rows 5

band to 29% in 18 diamonds
  ground blue plum plum

band to 71% in 6 stars
  ground plum red
  motifs sun flower

band to 78% in 18 diamonds
  ground blue plum plum

band to 100% in 8 zigzags
  ground blue plum
  motifs flower -
