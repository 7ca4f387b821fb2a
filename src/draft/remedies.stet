// Lists what could bring a yard another spare, or leave it one vacancy fewer.
part of draft

// The units that might ease the shortfall, by being taken off if they're going or put back if they
// aren't. Every way to end it, short of taking a booking off, changes at least one of them,
// provided that `read_empties` has been called.
pub fn Draft.remedies(edit self, shortfall: Shortfall) -> List<Unit> {
  yard = shortfall.loser.stint.from
  var found = List<Unit>()
  for vacancy in yard.stock.vacancies {
    if vacancy.at <= shortfall.at and vacancy.is_for_empty {
      @add_ways_to_drop(edit found, vacancy.stint)
    }
  }

  for (arrives, stint) in yard.arrivals {
    if arrives > shortfall.at { break }
    @steps += 1
    if not stint.trial.is_made {
      @add_ways_to_make(edit found, stint)
    } else if not stint.trial.leaves_spare {
      @add_ways_to_free(edit found, stint, shortfall.at)
    }
  }

  @steps += 5 * found.size  // for the search to sift and sort them
  found
}

// A piece that's waiting for its next stint is freed if that's dropped. So it is if a stint in
// between is put back with a stand-in, which then takes over the later ones.
fn Draft.add_ways_to_free(self, edit found: List<Unit>, stint: StintId, needed_at: Moment) {
  count = found.size
  var next = stint.neighbors.next else return
  while not next.trial.is_made {
    @add_ways_to_make(edit found, next)
    next = next.neighbors.next else return
  }

  // The second way would only move the vacancy to that next stint.
  if next.needed_at <= needed_at { found.truncate(count) }
  @add_ways_to_drop(edit found, next)
}

fn Draft.add_ways_to_make(self, edit found: List<Unit>, stint: StintId) {
  match @blocker_of(@unit_of(stint)) {
    some(unit) => found.push(unit)
    none => for empty in stint.behind { found.push(:empty(empty)) }
  }
}

fn Draft.add_ways_to_drop(self, edit found: List<Unit>, stint: StintId) {
  :empty(empty) = @unit_of(stint) else return
  found.push(:empty(empty))
  for ahead in stint.behind {
    if ahead.is_going { found.push(:empty(ahead)) }
  }
}
