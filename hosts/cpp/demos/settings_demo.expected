frame 0: the knight is 20 away
  player: grass fine_knight sword gem
  sun: fine_knight sword gem
frame 1: the knight is 40 away
  player: grass fine_knight
  sun: fine_knight
frame 2: the knight is 60 away
  player: grass coarse_knight
  sun: coarse_knight
  telescope: grass fine_knight
