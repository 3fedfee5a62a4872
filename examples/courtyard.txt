###########
#o.~.#...o#
#.#..~.#..#
#.~o.#.~o.#
##v###.<..#
#o..~...#o#
###########
