##.....##
#.......#
...~~~...
..~###~..
..~###~..
...~~~...
#.......#
##.....##
