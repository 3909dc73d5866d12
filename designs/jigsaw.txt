grid 7x7 digits 7
title Jigsaw
rows
columns
regions
  a a a b b b b
  a a a b b c c
  d a e e b c c
  d d e e e c c
  d d f e e g c
  d d f f g g g
  f f f f g g g
