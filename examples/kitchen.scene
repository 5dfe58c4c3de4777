// Ann and Ben talk across the kitchen table.
##############
#*...........#
#............#
#...A.==.B...#
#.....==.....#
#............#
#*..........*#
#............#
#####..#######

conversation breakfast A B
  shot master 36:18 A B
  shot ann 36:85 A:front size 1.5-3
  shot ben 36:85 B:front size 1.5-3
