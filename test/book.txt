par 25
####....#~...#
###.....~~~~.#
#.........~~.#
..........~~.#
......#.~~~..#
.....##~~.....
......#~~....#
.....####....#
.......~~~....
##......~~~~..
####...###~~.#
par 23
#####..##..
#..........
....##.....
....##.....
....#.....#
......~~~~#
~~...~~~~~#
~~~..~...~~
#~~~~~...~~
##~~~.....#
##........#
##........#
par 21
##..##.####
#.......###
#..........
#...~~~....
#..~~~##...
..~~..~#...
..~....~~..
.~~....~~~.
#~......~~~
#........~~
#........##
##......###
##.....####
par 25
#......###...#
#.............
.........#....
.........#....
..............
......~~......
.....~~~~.....
#....~..~.....
....~~##~~....
...~~....~...~
#~.~.....~~.~~
##~~......~~~#
###.....######
par 23
#......~~#
#.....~~..
.....~~...
.....~~...
.....~~~..
......~~~.
..#....~~.
..##...~~.
...#..~~..
.....~~...
.....~~...
.....~~~..
......~~~.
.......~~.
par 22
###....~..####
###....~...###
##..#..~.....#
#...#..~~.....
........~~....
.........~...#
.........~~..#
...#......~..#
#.##.....~~...
#.......~~....
#.......~....#
###....~~#####
par 19
#####...~..###
####....~...##
###..##~~...##
#....##~.....#
.......~~....#
........~....#
........~~...#
.........~~..#
..........~..#
#.........~..#
##........~..#
####......~..#
######..######
par 17
#...###...#
#..........
#..........
~~~.......~
..~##...~~#
...##~.~~.#
...##~~~...
#..........
##........#
###....####
par 19
###....####
##...~~~.##
#...##....#
....#~.....
.....~~....
#.....~~~..
#.......~~.
.........~#
#.......~~#
#.....~~~.#
##...###.##
par 23
##.....###..##
#...........##
.............#
............##
.....##......#
#....##.......
##............
#....~~~......
....~~.~~...~~
~~~~~...~~~~~.
.............#
.............#
##..........##
####....######
par 22
...~#....#
...~~~....
....~~~...
#.##.~~...
..##~#....
..#~###...
...~~.....
...~~.....
#..~~.....
#..~~~..##
##..~~~###
par 21
##....#####
...........
~~~~....~~~
~~~~~..~~~~
#.##~~~~...
...#~~~....
...##......
....#......
#.........#
##.......##
##......###
par 17
.....~......
.....~~.....
......~~....
..##...~~...
........~...
........~...
.......~~...
.......~...#
#....~~~...#
##..~~.....#
par 18
#..........
...........
......##~..
.....~~.~~.
~~.#~~...~~
.~~##.....~
...........
...........
#..........
#..........
#........##
par 24
##....~~...###
##...~~.....##
##...~~.....##
#...~~........
...~~.##......
..~~...#......
..~~..........
..~~~.........
...~~.........
...~~~........
....~~~.......
.....~~~......
#...#.~~.#####
par 17
##...~..##
##..~~..##
##.~~.....
#..~~.....
....~.....
....~~#..#
.....##...
.....##...
#....~~...
#...~~....
####~..###
par 21
#..#~...##
....~~...#
.....~....
....~~....
...~~.....
..~~......
..~.......
..~#......
#.##~.....
#..#~~....
.....~....
....~~....
...~~....#
..~~.....#
par 21
####........##
##.....~~....#
#.....~~~~~..#
#~..#~~...~~.#
#~~~###....~~#
...####.......
.....##.......
..............
..............
##...........#
####.......###
par 24
##.......####
#...........#
#............
#............
.............
.............
~~.......~~~~
~~~~..#.~~~~~
.~~~~~##~...~
...~~~~#.....
.......##....
#............
##..........#
##.......####
par 24
#.......~~..#
........~~~..
.........~~~#
.........~~.#
........~~...
.......~~....
......~~.....
......#~.....
......#~~....
.....##~~~~..
.........~~~.
.........~~..
###.....~~.##
par 25
#.............
..............
..............
......~~~~....
~~....~~~~....
~~...~~..~~..#
.~~.~~...~~~.~
.~#~~.....~~~~
#.###......~~.
##............
##...........#
##..........##
par 24
####...~####
.....~~~....
..##~~......
..##~.......
...~~~......
....~~#.....
.....##~~...
.......~~~..
........~~..
#.....~~~..#
#...~~~....#
#..~~......#
##.~~......#
par 26
##.....~~##
#....~~~.##
...~~~....#
...~~......
...~~~~....
.....~~~~..
...#...~~~.
#..#....~~.
#.....~~~..
#...~~~...#
...~~.....#
...~~~....#
....~~~~..#
##....~~~##
par 24
##.....~~##
#......~~~#
........~~#
........~~.
.......#~..
.....~~#...
....~~.....
....~~.....
....~~.....
..###~~....
.....~~~...
......~~~..
.......~~~#
###.....~##
par 22
###....#####
##........##
#..........#
#~~........#
#~~~.......~
..~~~.....~~
..###~...~~.
..#.~~~~~~..
..#..~~~~...
#..........#
##.........#
##....######
par 17
###..#....#
##........#
#.........#
.~~~~.....#
~~###~~..~#
...##.~~~~.
...........
..........#
..........#
####......#
####....###
par 19
####.....##
#.........#
...........
.~##~.....~
~~.#~~....~
.....~...~~
.....##.~~.
.....#~~~.#
..........#
#.........#
#.........#
####......#
par 21
####~....#
###~~~...#
....~~...#
....~~~..#
.....##~.#
.....#~~..
....##~~..
......~~..
.....~~...
....~~...#
...~~....#
##.~~....#
###~~~...#
par 25
###.~....###
##.~~.....##
#.~~......##
..~~.......#
...~~.......
....~~......
.....~~~##..
#......~##..
#...####....
#...#~##....
....~~.....#
...~~......#
..~~.......#
#.###....###
par 20
#####........#
...~~~........
.....~~.......
......##......
.......~......
.....~~~......
....~~........
..#~~.........
..~...........
#.~~.........#
#..~~........#
par 18
######..###
#......~~##
......~~...
.....~~....
.....~.....
.....#~....
#.#..#~...#
#.##..~~..#
#......~~.#
#.......~##
####....###
par 26
####.....###
###.......##
...........#
.~~~......~~
~~~~~.##..~~
~..~~~###~~.
...##~..#~.#
#.##.~~.~~.#
#....~~~~..#
###..#~~..##
par 25
####.~~.#####
##...~~~..###
##....~~~~..#
#.......~#~..
.....##..#~~.
.....##.~~~..
.......~~....
.....~~~.....
#....~~......
#....~~~~...#
##.....~~~~.#
##.......~###
###......####
par 21
##.........#
##..........
#...........
...~~~....~~
..~~.~~..~~.
~~~.#.~~~~..
...###......
............
...........#
............
............
............
#...........
###.........
par 25
........###
.........##
.....##...#
....###....
...........
...........
....~~~....
....~~~~...
..##~.~~...
~~#~...~~.~
~~~~...~~~~
.~~.....~~.
.........##
........###
par 25
##..##..~...##
#.......~~...#
#.......~~...#
#.....##~....#
#.....~#.....#
#....~~#.....#
.....~.......#
....~~........
....~~........
.....~........
...##~~~......
.......~~.....
##......~...##
######..~~.###
par 17
##......###
##.......##
#..........
...........
.....~~~~~~
...~~~....~
~~#~.......
..##.......
...........
...........
..........#
#........##
par 21
#....~~...##
.....~~~...#
......~~....
..##..~~....
.....~~..#..
....~~..##..
...~~...#...
..~~........
#.~~......##
##~~~....###
par 21
##........##
#..........#
#..........#
............
............
...#.~~~~...
~~~#~~#.~~.~
..~####..~~~
.....#......
............
............
##.....#####
par 18
##~.....##
#~~......#
.~~~......
..~~~~~...
.....~~~..
......~~..
..##~~~...
..~~~.....
#~~......#
##~~...###
par 20
###...##....#
##..........#
#...........#
.............
.~~.....##~~.
~~~~....##.~~
...~~..~#...#
....~~~~....#
.....~~.....#
###.........#
####....#####
par 22
....~~......#
....~~~~.....
......~~~....
.......~~~...
.......~~....
.....~~~.....
....~#.......
...~~#.......
...~##.......
....~~~~.....
#.....~~~...#
par 23
.............#
..............
..~~~.......~~
.~~~~~.....~~~
~~..~~~##.~~..
~....~~~#~~...
......~~~~....
.......~~.....
.............#
#...........##
par 20
##...##~####
#.....~~....
#.....~~....
#.#...~~....
..#..~~....#
..#.~~.....#
...~~.......
#..~~.......
##.~~.......
##.~~.....##
###~~...####
par 18
.....~~..#
.....~~...
....~~....
....~~....
....~~....
....~~....
....~~....
....~#....
....##~...
.....~~..#
##...~~~##
par 22
............#
.............
.............
.............
.............
~~...........
~~~~.......~~
.~~~~.#..~~~~
...~###~~~~..
....~~#~~....
#...........#
##.........##
par 20
#...........#
.............
.....##......
.....##......
......#~~~~~.
......#~...~~
~~...~~.....~
.~~.~~.......
#.~~~........
#............
#...........#
par 23
##..###...
.....#....
.......~~~
~~....~~.#
.~....~..#
.~~~~~~...
#..~~.....
#.##......
...#......
..##.....#
....#....#
#..##....#
##.......#
###.....##
par 23
.....#..~~....
.......~~.....
.......~~.....
#......~~~....
........~~~~.#
.....##...~~~.
....##....~~..
.........~~...
#......~~~..##
##.....~~..###
par 28
#####.......##
####.........#
...##.###.....
...#....#....#
...#.........#
~~~~......~~~#
~~~~~....~~~~~
...~~~..~~...~
....~~~~~.....
.....~~~.....#
#.....~......#
###..........#
###....#.....#
par 21
#.........##
#.........##
#.........##
#..~~~....~~
#.~~.~~..~~.
~~~...~~~~..
.....##.....
.....#......
.....##.....
............
............
............
............
...##...####
par 24
###....~~..#
##.....~~~..
#.......~~~.
.........~~.
.........~~#
.........~~#
.........~~.
........~~..
.......~~...
..#...~~....
..#..~~.....
#.##~~......
###.~~.....#
###.~~~....#
par 20
........~..##
........~....
.......~~....
#......~.....
#......~~....
........~....
........~~...
.........~...
...##....~~..
...##.....~..
#........~~##
##.......~###
par 24
............#
.............
...#.........
...####......
...#..#~~~~..
~~....~~~~~~.
~~~..~~...~~~
.~~~~~.....~~
..~~~.......~
............#
#...........#
par 21
###....~...##
##.....~~..##
#.......~..##
.......##..##
.......~~....
.....~~~.....
.....~.......
.....~~......
..##..~~.....
.......~~....
........~....
........~....
#####..~~...#
par 20
#.###~......#
....~~.......
...~~........
...~.........
...~~........
....~##......
.....~#......
......#~.....
......#~.....
#.....~~....#
##...~~....##
##..~~.....##
par 24
#.........####
#.......~~~###
#~.....~~~~~..
#~~...~~..~~..
.~~~.~~....~~~
..##~~.....~~~
..##~........~
.........#....
.........#....
............##
#.........####
par 21
##.....~..##
##.....~~..#
#....###~..#
........~...
......~~~...
.....~~.....
....~~......
....~~......
.....~~.....
......~~....
.......~~...
#.......~..#
####...~~###
par 17
#.......###
#........##
#~~~~~....#
~~...~~....
......~~~..
..##....~~~
...........
...........
...........
...........
...........
..........#
#......####
par 18
###~....###
###~....###
#..~.....##
...~...#..#
...~~..##..
....~......
#...~......
#...~~.....
.....~....#
.....~....#
#...~~....#
##..###..##
