// Lists what could bring a yard another spare, or leave it one vacancy fewer.
part of draft

// The units that might ease the shortfall, by being taken off if they're going or put back if they
// aren't. Every way to end it, short of taking a booking off, changes at least one of them,
// provided that `read_empties` has been called.
pub fn Draft.remedies(edit self, shortfall: Shortfall) -> List<UnitId> {
  yard = shortfall.loser.stint.from
  var found = List<UnitId>()
  for vacancy in yard.stock.vacancies {
    if vacancy.at <= shortfall.at and vacancy.is_for_empty {
      @add_ways_to_drop(edit found, vacancy.stint)
    }
  }

  for (arrives, stint) in yard.arrivals {
    if arrives > shortfall.at { break }
    @steps += 1
    if not stint.trial.is_made {
      @add_ways_to_make(edit found, stint)
    } else if not stint.trial.leaves_spare {
      @add_ways_to_free(edit found, stint, shortfall.at)
    }
  }

  @steps += 5 * found.size  // for the search to sift and sort them
  found
}

// A piece that's waiting for its next stint is freed if that's dropped. So it is if a stint in
// between is put back with a stand-in, which then takes over the later ones.
fn Draft.add_ways_to_free(self, edit found: List<UnitId>, stint: StintId, needed_at: Moment) {
  count = found.size
  var next = stint.neighbors.next else return
  while not next.trial.is_made {
    @add_ways_to_make(edit found, next)
    next = next.neighbors.next else return
  }

  // The second way would only move the vacancy to that next stint.
  if next.needed_at <= needed_at { found.truncate(count) }
  @add_ways_to_drop(edit found, next)
}

fn Draft.add_ways_to_make(self, edit found: List<UnitId>, stint: StintId) {
  units = [stint.booking, stint.host, stint.unit]
  match units.first_where(unit => not unit.is_going) {
    some(unit) => found.push(unit)
    none => found.extend(stint.behind)
  }
}

fn Draft.add_ways_to_drop(self, edit found: List<UnitId>, stint: StintId) {
  unit = stint.unit
  if unit.empty is none { return }
  found.push(unit)
  found += stint.behind.filter(it => it.is_going)
}
