.........................#......
...#....#..~..#.~...#...#.......
......##...#....................
.#....~.#~...##.#....#......##.#
#~..#.#.~..#.##.#....#..#......#
.........#..#.~...........##.~..
.......#..#...........#..#.....~
.#..##....#..#....#.....##.....#
........~.##.....##......~##.#..
.#................##.##.........
....#.....#.~#.~########........
.~.~....##......####~##..##.....
.......~..........##..#.....#.#.
.##.....#....#.##..#..........#.
..#........#.....##......~#.....
.#.....#..#..#...##.#.#..#.~~..#
###..##..#.......#.#.#....~...##
###...#..#...#....~............~
..#...~#..#....#....~...#.#....#
.....#....~.#..............#...#
........#..#.#..#.#....##.....~.
.#..#......#......~#..#.~###.#..
...............~.###.#.......#..
...##.~.#~.......#.#..#...###...
.#...##.#.......~.....~#.#.~....
..#.#.....~.~..~..#....##...#...
..~.......#....#~.............##
............##.##~.##...~..#....
......#...##...#...~#.#..##....#
....#.##.#~..................#.#
.....~....~............#........
.####.......#...##.##...........
