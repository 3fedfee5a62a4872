# One Tilt Moves Them All

`tilt` finds one sequence of tilts that gathers every droplet in a maze.
