~o.#
.v#o
o...
~##.
