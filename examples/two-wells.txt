#########
#.<o.o>.#
#o#...#o#
#########
