grid 9x9 digits 9
title Killer
rows
columns
boxes 3x3

# Each cage's total is read off the filled grid.
cages
  a a b b b c d e f
  g g h h c c d e f
  g g i i c j k k f
  l m m i n j k o f
  l p p q n j o o r
  s p t q n u v v r
  s t t q w u u x x
  s y z w w A A x x
  s y z w B B B C C
