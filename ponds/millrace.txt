#....######..#
......####....
..1...~~~~..4.
......~~~~....
#.....####....
##...######..#
