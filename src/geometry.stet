// What README.md says of a slide, in rows and columns. Only claims use this. It shares no helper
// with src/rules.stet, and not even the tilts' directions.
import ./tray { Tile, Tilt, Tray }

pub spec data Place { row: Int, column: Int }

pub spec fn place_of(tray: Tray, cell: Int) -> Place {
  Place { row: cell / tray.width, column: cell % tray.width }
}

pub spec fn Place.ahead(self, tilt: Tilt, distance: Int) -> Place {
  match tilt {
    :up => Place { row: @row - distance, column: @column }
    :down => Place { row: @row + distance, column: @column }
    :left => Place { row: @row, column: @column - distance }
    :right => Place { row: @row, column: @column + distance }
  }
}

// Everything beyond the rim is wall.
pub spec fn tile_at(tray: Tray, place: Place) -> Tile {
  if place.row < 0 or place.column < 0 or place.column >= tray.width { return :wall }
  tray.tiles.get(place.row * tray.width + place.column) else :wall
}

// A droplet can't enter a wall, and it enters and leaves a gap only along its arrow.
pub spec fn can_move_on(tray: Tray, place: Place, tilt: Tilt) -> Bool {
  (here, next) = (tile_at(tray, place), tile_at(tray, place.ahead(tilt, 1)))
  (here is :floor | :sticky or here == :gap(tilt))
    and (next is :floor | :sticky or next == :gap(tilt))
}

// Whether a droplet that has come this far stops. The patch that it starts on doesn't hold it.
pub spec fn stops_after(tray: Tray, start: Place, tilt: Tilt, distance: Int) -> Bool {
  place = start.ahead(tilt, distance)
  not can_move_on(tray, place, tilt) or (distance > 0 and tile_at(tray, place) is :sticky)
}

spec fn Place.distance_to(self, other: Place) -> Int {
  max(other.row - @row, @row - other.row) + max(other.column - @column, @column - other.column)
}

// A slide goes straight ahead, to the first place where the droplet stops.
pub spec fn is_slide(tray: Tray, start: Place, tilt: Tilt, end: Place) -> Bool {
  distance = start.distance_to(end)
  end == start.ahead(tilt, distance)
    and stops_after(tray, start, tilt, distance)
    and every nearer in 0..distance { not stops_after(tray, start, tilt, nearer) }
}

// Compares the slide from a place with the slide from the next one.
pub proof fn goes_on(tray: Tray, start: Place, tilt: Tilt, end: Place, next_end: Place) {
  spec next = start.ahead(tilt, 1)

  require can_move_on(tray, start, tilt)
  require is_slide(tray, start, tilt, end), is_slide(tray, next, tilt, next_end)

  claim end == if tile_at(tray, next) is :sticky { next } else { next_end }

  (whole, rest) = (start.distance_to(end), next.distance_to(next_end))
  if tile_at(tray, next) is not :sticky {
    prove stops_after(tray, start, tilt, rest + 1)
    prove stops_after(tray, next, tilt, whole - 1)
  }
}
