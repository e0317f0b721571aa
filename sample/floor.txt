###########
#...#.....#
#...#.....#
#...#.....#
D---------#
D---------#
#..##....##
#..##....##
###########
