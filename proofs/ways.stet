part of stackeffects

// Lemmas about the ways through a routine.

proof fn way_starts<T: Owned + Copy + Equal>(lines: [Line<T>]) {
  spec start = Visit { place: 0, change: 0 }

  claim can_happen(lines, start)

  prove Way { visits: [start] }.ends_with(start, lines)
}

proof fn way_continues<T: Owned + Copy + Equal>(lines: [Line<T>], last: Visit, next: Visit) {
  require can_happen(lines, last), last.leads_to(next, lines)

  claim can_happen(lines, next)

  prove every way: Way {
    if way.ends_with(last, lines) { can_happen(lines, next) }
  } by {
    prove Way { visits: way.visits + [next] }.ends_with(next, lines)
  }
}

// Whether each is a way on from its line, and wherever they lead, they have all the ways on.
spec fn are_handovers<T: Owned + Copy + Equal>(handovers: [Handover], lines: [Line<T>]) -> Bool {
  (every handover in handovers { goes_to(lines, handover.from, handover.to) })
    and has_ways_from(handovers, lines, 0)
    and every handover in handovers { has_ways_from(handovers, lines, handover.to) }
}

spec fn has_ways_from<T: Owned + Copy + Equal>(
  handovers: [Handover],
  lines: [Line<T>],
  from: Int,
) -> Bool {
  every to in 0..=lines.size {
    if goes_to(lines, from, to) {
      any handover in handovers { handover.from == from and handover.to == to }
    }
  }
}

spec fn is_covered<T: Owned + Copy + Equal>(
  place: Int,
  handovers: [Handover],
  lines: [Line<T>],
) -> Bool {
  has_ways_from(handovers, lines, place)
    and (place == 0 or any handover in handovers { handover.to == place })
}

// No way leaves the handovers.
proof fn handovers_cover<T: Owned + Copy + Equal>(lines: [Line<T>], handovers: [Handover]) {
  require are_handovers(handovers, lines)

  claim every visit: Visit {
    if can_happen(lines, visit) { is_covered(visit.place, handovers, lines) }
  } by {
    prove every way: Way {
      if way.ends_with(visit, lines) { is_covered(visit.place, handovers, lines) }
    } by {
      way_is_covered(lines, handovers, way, visit, way.visits.size - 1)
    }
  }
}

proof fn way_is_covered<T: Owned + Copy + Equal>(
  lines: [Line<T>],
  handovers: [Handover],
  way: Way,
  last: Visit,
  at: Int,
) {
  require are_handovers(handovers, lines), way.ends_with(last, lines), 0 <= at < way.visits.size

  claim is_covered(way.visits[at].place, handovers, lines)

  if at > 0 { way_is_covered(lines, handovers, way, last, at - 1) }
}

// Whether a table of changes in depth has a visit.
spec fn Visit.is_in(self, changes: [Int?]) -> Bool {
  changes.get(@place) is some(some(change)) and change == @change
}

spec fn is_measured<T: Owned + Copy + Equal>(
  handover: Handover,
  lines: [Line<T>],
  changes: [Int?],
) -> Bool {
  changes.get(handover.from) is some(some(change))
    and Visit {
      place: handover.to,
      change: change + depths_at(lines, handover.from).change(),
    }.is_in(changes)
}

spec fn has_room<T: Owned + Copy + Equal>(
  handover: Handover,
  lines: [Line<T>],
  changes: [Int?],
  inputs: Int,
  rise: Int,
) -> Bool {
  changes.get(handover.from) is some(some(change))
    and Visit { place: handover.from, change }.inputs_needed(lines) <= inputs
    and Visit { place: handover.from, change }.rise(lines) <= rise
}

// Whether all that's in the table can happen, and some way needs all of the inputs and the rise.
spec fn has_only_real_visits<T: Owned + Copy + Equal>(
  lines: [Line<T>],
  changes: [Int?],
  inputs: Int,
  rise: Int,
) -> Bool {
  changes.size == lines.size + 1
    and changes[0] == 0
    and (every place, known in changes {
      if known is some(change) {
        can_happen(lines, Visit { place, change }) and -inputs <= change <= rise
      }
    })
    and (any visit: Visit {
      can_happen(lines, visit) and inputs <= visit.inputs_needed(lines)
    })
    and any visit: Visit { can_happen(lines, visit) and rise <= visit.rise(lines) }
}

proof fn measures_are_exact<T: Owned + Copy + Equal>(
  lines: [Line<T>],
  handovers: [Handover],
  changes: [Int?],
  inputs: Int,
  rise: Int,
) {
  require are_handovers(handovers, lines), has_only_real_visits(lines, changes, inputs, rise)
  require every handover in handovers {
    is_measured(handover, lines, changes) and has_room(handover, lines, changes, inputs, rise)
  }

  claim is_balanced(lines) and is_just_enough(lines, inputs, inputs + rise)

  handovers_cover(lines, handovers)
  no_visit_is_missed(lines, handovers, changes)
  prove every visit: Visit {
    if can_happen(lines, visit) {
      visit.inputs_needed(lines) <= inputs and visit.rise(lines) <= rise
    }
  } by {
    prove if lines.get(visit.place) is some(:step(_)) {
      goes_to(lines, visit.place, visit.place + 1)
        and any handover in handovers { handover.from == visit.place }
    }
  }
}

// No way leaves the handovers, so a table that all of them agree with has every visit.
proof fn no_visit_is_missed<T: Owned + Copy + Equal>(
  lines: [Line<T>],
  handovers: [Handover],
  changes: [Int?],
) {
  require are_handovers(handovers, lines), Visit { place: 0, change: 0 }.is_in(changes)
  require every handover in handovers { is_measured(handover, lines, changes) }

  claim every visit: Visit {
    if can_happen(lines, visit) { visit.is_in(changes) }
  } by {
    prove every way: Way {
      if way.ends_with(visit, lines) { visit.is_in(changes) }
    } by {
      way_is_measured(lines, handovers, changes, way, visit, way.visits.size - 1)
    }
  }
}

proof fn way_is_measured<T: Owned + Copy + Equal>(
  lines: [Line<T>],
  handovers: [Handover],
  changes: [Int?],
  way: Way,
  last: Visit,
  at: Int,
) {
  require are_handovers(handovers, lines), Visit { place: 0, change: 0 }.is_in(changes)
  require every handover in handovers { is_measured(handover, lines, changes) }
  require way.ends_with(last, lines), 0 <= at < way.visits.size

  claim way.visits[at].is_in(changes)

  if at > 0 {
    way_is_covered(lines, handovers, way, last, at - 1)
    way_is_measured(lines, handovers, changes, way, last, at - 1)
  }
}
