// Which clauses a row names, and what becomes of a clause, in terms of the recorded changes alone.
// Only claims use these.
import ./changes { Change }
import ./clauses { Place }
import ./history { Revision }

// Whether the clause has this name or is a subclause of it, in the same part or else in the body.
// Without a number, the name covers its whole part, or else its whole document. An unnumbered
// heading is covered as a neighbor of the clause below it would be.
pub spec fn is_covered(place: Place, name: Place) -> Bool {
  number = name.number
  is_subclause = place.number.starts_with(number) and place.number.get(number.size) == '.'
  if place.document != name.document { return false }
  if name.part.is_empty() and number.is_empty() and not name.is_above { return true }
  if place.part != name.part { return false }
  if place.number == number { return place.is_above == name.is_above }
  not name.is_above and (number.is_empty() or is_subclause)
}

// Whether a row with this name covers one of the clauses in `outline`. A bare number that names
// nothing in the body is looked for in every part. This leaves out 3.0, which also names 3.1.
pub spec fn is_named(place: Place, name: Place, outline: [Place]) -> Bool {
  is_covered(place, name)
    or (name.part.is_empty()
      and not name.number.ends_with(".0")
      and (every other in outline { not is_covered(other, name) })
      and is_covered(place, Place { ..name, part: place.part }))
}

// The position of the change to the clause at `place`. A comparison has one at most.
pub spec fn change_to(place: Place, made: [Change]) -> Size? {
  made.find_last_where(change => change.source() == place)
}

// Where the clause that's at `place` in revision `start` stands in revision `at`, unless it's gone.
pub spec fn whereabouts(place: Place, revisions: [Revision], start: Int, at: Int) -> Place? {
  decreases at

  if at <= start or at <= 0 or at >= revisions.size { return place }
  was = try whereabouts(place, revisions, start, at - 1)
  position = change_to(was, revisions[at].changes) else return was
  revisions[at].changes[position].target()
}
