// What the proofs in trails.stet need to know of an index and its steps.
part of trails

spec fn IndexedRevision.is_of(self, revision: Revision) -> Bool {
  @label == revision.label()
    and has_members(@members, revision.outline)
    and @forward.makes(revision.changes)
}

spec fn has_members(members: Members, outline: [Place]) -> Bool {
  every place in outline {
    every section: Section {
      if is_covered(place, section.place()) { is_member(members, section, place) }
    }
  }
}

spec fn is_member(members: Members, section: Section, place: Place) -> Bool {
  members.get(section) is some(places) and places.has(place)
}

spec fn Step.makes(self, made: [changes.Change]) -> Bool {
  @targets.size == made.size
    and (every at, change in made { @targets[at] == change.target() })
    and every place: Place { @leaving.get(place) == change_to(place, made) }
}

// Whether `now` has the new place of each clause in `was`, and `touched` has the change to each.
spec fn Step.carries(self, was: Set<Place>, now: Set<Place>, touched: Set<Size>) -> Bool {
  every place in was {
    match @leaving.get(place) {
      some(position) => touched.has(position)
        and if @targets.get(position) is some(some(target)) { now.has(target) }
      none => now.has(place)
    }
  }
}
