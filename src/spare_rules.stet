// The checks in `State.rules` that a change has overlooked no spare. Any piece may be spare, so
// unlike those in schedule_rules.stet, these read the whole fleet, which `max_pieces` bounds. They
// only do so for a change that books a drive back or strands a booking.
//
// They count spares for themselves. If they shared the draft's counting, they'd miss its mistakes.
import ./piece { Kind }
import ./schedule { Leg, Load, Place, Schedule }
import ./schedule_rules { count_losses, new_run_ids, newly_canceled }

// Whether each truck that's newly booked to drive back for trailers has left with them before their
// depot has a truck to spare.
pub fn drives_back_are_needed(before: Schedule, after: Schedule) -> Bool {
  var last_leaves = Map<Text, Moment>()  // by depot
  for run_id in new_run_ids(before, after) {
    var was_loaded = true
    for row in after.legs.all().under(run_id) {
      is_loaded = row.read(leg => leg.train.is_loaded())
      if is_loaded and not was_loaded {
        Leg { from, departs, .. } = row.value()
        last_leaves[from] = max(departs, last_leaves.get(from) else departs)
      }

      was_loaded = is_loaded
    }
  }

  if last_leaves.is_empty() { return true }
  for row in after.pieces.all() {
    if row.read(piece => piece.kind != :truck or not piece.can_be_spare()) { continue }
    place = after.final_place(row.key())
    if last_leaves.get(place.depot) is some(departs) and place.since <= departs { return false }
  }

  true
}

// For each depot and kind of piece, when each one is spare there, or else when each is needed.
type Times = Map<(Text, Kind), List<Moment>>

// Whether the change has one loss at most, and cancels only the bookings that it strands. None is
// stranded if the spares that are left would do for all its trains, either with its empty trailers
// or with none.
pub fn cancels_only_the_stranded(before: Schedule, after: Schedule, now: Moment) -> Bool {
  stranded = newly_canceled(before, after).filter(id => after.booking(id).is_stranded)
  losses = count_losses(before, after)
  if stranded.is_empty() { return losses <= 1 }
  if losses != 1 { return false }

  spares = spares_of(after)
  not stranded.any(id => {
    legs = before.upcoming_for(id, now)
      .filter_map(((key, leg)) => if leg.booking == id or after.legs.has(key) { leg } else { none })
    load = before.booking(id).load
    are_enough(spares, needs_of(id, load, legs, with_empties: false))
      or (not legs.any(leg => has_empty_out_of_service(after, leg, id))
        and are_enough(spares, needs_of(id, load, legs, with_empties: true)))
  })
}

// Such a piece may be finishing its job, and then no spare can ride in its place.
fn has_empty_out_of_service(schedule: Schedule, leg: Leg, id: Text) -> Bool {
  leg.train.towed()
    .any(code => leg.train.fetched_for(code) == id and schedule.is_out_of_service(code))
}

// Each list is in order.
fn spares_of(schedule: Schedule) -> Times {
  var spares: Times = Map()
  for (code, piece) in schedule.pieces.all().to_list() {
    if not piece.can_be_spare() { continue }
    place = schedule.final_place(code)
    spares.get_or_insert((place.depot, piece.kind), []).push(place.since)
  }

  for _, edit times in spares { times.sort() }
  spares
}

// The pieces that a booking needs on these legs, and that the legs don't bring it themselves.
fn needs_of(id: Text, load: Load, legs: [Leg], with_empties: Bool) -> Times {
  var needs: Times = Map(), moved = Map<Text, Place>()
  for leg in legs {
    for coupling in leg.couplings_for(id) {
      if not with_empties and leg.train.fetched_for(coupling.piece) is not none { continue }
      if moved.get(coupling.piece) is not some(place) or not leg.can_start_from(place) {
        is_for_loading = coupling.kind == :trailer and leg.from == load.from
        needed_at = if is_for_loading { min(leg.departs, load.departs) } else { leg.departs }
        needs.get_or_insert((leg.from, coupling.kind), []).push(needed_at)
      }

      moved[coupling.piece] = leg.end()
    }
  }

  needs
}

fn are_enough(spares: Times, needs: Times) -> Bool {
  for yard, needed in needs {
    there = spares.get(yard) else return false
    for i, needed_at in needed.sorted() {
      if there.get(i) is not some(since) or since > needed_at { return false }
    }
  }

  true
}
