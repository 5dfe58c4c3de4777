// Ann and Ben talk across the kitchen table.
##############
#*...........#
#............#
#...A.==.B...#
#.....==.....#
#............#
#*..........*#
#............#
#####..#######

shot master 36:18 A B

conversation breakfast A B
  shot ann 36:50 A
  shot ben 36:200 B
