.o.
#.#
o..
#.#
