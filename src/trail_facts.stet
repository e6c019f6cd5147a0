// What the proofs in trails.stet need to know of an index and its steps.
part of trails

spec fn IndexedRevision.is_of(self, revision: Revision) -> Bool {
  @label == revision.label()
    and has_members(@members, revision.outline)
    and has_no_strangers(@members, revision.outline)
    and has_parts(@parts, revision.outline)
    and @forward.makes(revision.changes)
}

spec fn has_members(members: Members, outline: [Place]) -> Bool {
  every place in outline {
    every section: Section {
      if is_covered(place, section.place()) { is_member(members, section, place) }
    }
  }
}

// Whether each section has some clauses, and only its own.
spec fn has_no_strangers(members: Members, outline: [Place]) -> Bool {
  every section, places in members {
    places.size > 0 and every place in places { outline.has(place) and may_hold(section, place) }
  }
}

// Section 3.0 holds 3.1 without covering it, but only in its own part.
spec fn may_hold(section: Section, place: Place) -> Bool {
  is_covered(place, section.place())
    or (section.number.ends_with(".0")
      and section.document == place.document
      and section.part == place.part)
}

spec fn has_parts(parts: Map<Text, Set<Text>>, outline: [Place]) -> Bool {
  every place in outline {
    parts.get(place.document) is some(names) and names.has(place.part)
  }
}

spec fn is_member(members: Members, section: Section, place: Place) -> Bool {
  members.get(section) is some(places) and places.has(place)
}

spec fn Step.makes(self, made: [changes.Change]) -> Bool {
  @targets.size == made.size
    and (every at, change in made { @targets[at] == change.target() })
    and every place: Place { @leaving.get(place) == change_to(place, made) }
}

// Whether `now` has the new place of each clause in `was`, and `touched` has the change to each.
spec fn Step.carries(self, was: Set<Place>, now: Set<Place>, touched: Set<Size>) -> Bool {
  every place in was {
    match @leaving.get(place) {
      some(position) => touched.has(position)
        and if @targets.get(position) is some(some(target)) { now.has(target) }
      none => now.has(place)
    }
  }
}
