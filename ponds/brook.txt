#...##
..~...
..~~..
...~..
##...#
