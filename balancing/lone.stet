// Puts back lone wrong flows. Each leaves the cells on either side of it off by opposite amounts.

import ./cells { Cells, past_the_border }
import ./edges { Side }

// It only changes a body of water that has no other kind of fault. That's then marked as finished,
// and its cells are taken out of `wet`.
pub fn put_back(edit cells: Cells, edit wet: List<Size>) {
  // Which walk reached each cell, as the position that it started from.
  var walks = List.filled(cells.size(), Size(0)), is_any_finished = false
  for start in wet {
    if lone_side(cells, start) is none or walks.get(start) != 0 { continue }
    for at in body_of_lone_faults(cells, start, edit walks) else [] {
      if lone_side(cells, at) is some(side) { cells.send(at, Int(side), cells.surplus(at)) }
      cells.set_place(at, :finished)
      is_any_finished = true
    }
  }

  if is_any_finished { wet.retain(at => cells.place(at) is :wet) }
}

// Returns the cells of a body of water, or none as soon as it finds another kind of fault there.
fn body_of_lone_faults(cells: Cells, start: Size, edit walks: [Size]) -> List<Size>? {
  var body: List<Size> = [start], done = 0
  edit first = walks.get(start) else past_the_border()
  first = start
  while body.get(done) is some(at) {
    done += 1
    if cells.surplus(at) != 0 and lone_side(cells, at) is none { return none }
    for side in Side.all {
      next = cells.beside(at, side)
      edit walk = walks.get(next) else past_the_border()
      if cells.place(next) is not :wet or walk == start { continue }
      if walk != 0 { return none }  // That walk gave up on this body.
      walk = start
      body.push(next)
    }
  }

  body
}

// The side that a cell shares with its only neighbor that's off by the opposite amount, if the
// tolerance covers that.
inline fn lone_side(cells: Cells, at: Size) -> Side? {
  surplus = cells.surplus(at)
  if surplus == 0 or surplus.abs() > cells.tolerance { return none }
  var found: Side? = none
  for side in Side.all {
    if cells.surplus(cells.beside(at, side)) != -surplus { continue }
    if found is not none { return none }
    found = side
  }

  found
}
