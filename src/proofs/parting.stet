part of parting

spec fn is_closed(tray: Tray, region: [Bool]) -> Bool {
  region.size == tray.tiles.size and every cell in 0..region.size, way in 0..4 {
    not region[cell] or region[step(tray, cell, Tilt.all[way]) else cell]
  }
}

proof fn steps_inside(tray: Tray, patched: Tray, region: [Bool], cell: Cell, tilt: Tilt) {
  require patched.adds_only_patches_to(tray), is_closed(tray, region), region.get(cell) == true
  claim if step(patched, cell, tilt) is some(next) { region.get(next) == true }
}

proof fn slides_inside(tray: Tray, patched: Tray, region: [Bool], cell: Cell, tilt: Tilt) {
  require patched.adds_only_patches_to(tray), is_closed(tray, region), region.get(cell) == true
  claim region.get(slide(patched, cell, tilt)) == true
  decreases cells_ahead(patched, cell, tilt)

  rules.slide_by_steps(patched, cell, tilt)
  steps_inside(tray, patched, region, cell, tilt)
  if step(patched, cell, tilt) is some(next) { slides_inside(tray, patched, region, next, tilt) }
}

proof fn stays_inside(tray: Tray, patched: Tray, region: [Bool], cell: Cell, tilts: [Tilt]) {
  require patched.adds_only_patches_to(tray), is_closed(tray, region), region.get(cell) == true
  claim region.get(destination(patched, cell, tilts)) == true

  if tilts.last() is some(last) {
    earlier = tilts[..tilts.size - 1]
    stays_inside(tray, patched, region, cell, earlier)
    slides_inside(tray, patched, region, destination(patched, cell, earlier), last)
  }
}

proof fn stay_parted(tray: Tray, first: Cell, second: Cell, firsts: [Bool], seconds: [Bool]) {
  require is_closed(tray, firsts), firsts.get(first) == true
  require is_closed(tray, seconds), seconds.get(second) == true
  require every cell in 0..tray.tiles.size { not (firsts[cell] and seconds[cell]) }
  claim no_patches_help(tray, first, second)

  prove every patched: Tray {
    if patched.adds_only_patches_to(tray) { never_meet(patched, first, second) }
  } by {
    prove every sequence: Sequence {
      destination(patched, first, sequence.tilts) != destination(patched, second, sequence.tilts)
    } by {
      stays_inside(tray, patched, firsts, first, sequence.tilts)
      stays_inside(tray, patched, seconds, second, sequence.tilts)
    }
  }
}
