###...######
##.........#
#...........
~~~~........
~~~~~.......
..###~......
...#.~~....#
#...##~~~~~#
##..##.~~~~#
##.........#
##........##
###.....####
