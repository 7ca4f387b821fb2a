// The rule that every piece starts a trip where its previous trip ended. A change is only checked
// next to the legs that it edits, and the claims here say that this is enough for all the others.
part proofs/joins

import ./changes { changed_keys }
import ./schedule { Leg, LegKey, Schedule }

// The rule itself, for the whole schedule.
pub spec fn all_trips_join_up(schedule: Schedule) -> Bool {
  every piece: Text {
    has_no_ties(schedule, piece) and has_no_gaps(schedule, piece)
  }
}

// No two of the piece's trips depart at the same moment.
spec fn has_no_ties(schedule: Schedule, piece: Text) -> Bool {
  every key: LegKey {
    every other: LegKey {
      if key != other
          and schedule.trip(key, piece) is some(leg)
          and schedule.trip(other, piece) is some(other_leg) {
        leg.departs != other_leg.departs
      }
    }
  }
}

// The piece's first trip starts where it was entered. Each of the others starts where the one
// before ended, once it has got there.
spec fn has_no_gaps(schedule: Schedule, piece: Text) -> Bool {
  every key: LegKey {
    if schedule.trip(key, piece) is some(leg) {
      (if is_first(schedule, piece, leg) { schedule.pieces.row(piece)?.first_depot == leg.from })
        and every other: LegKey {
          if schedule.trip(other, piece) is some(previous)
              and are_in_a_row(schedule, piece, previous, leg) {
            previous.to == leg.from and previous.arrives <= leg.departs
          }
        }
    }
  }
}

spec fn is_first(schedule: Schedule, piece: Text, leg: Leg) -> Bool {
  every key: LegKey {
    if schedule.trip(key, piece) is some(other) { leg.departs <= other.departs }
  }
}

spec fn are_in_a_row(schedule: Schedule, piece: Text, previous: Leg, leg: Leg) -> Bool {
  previous.departs < leg.departs and every key: LegKey {
    if schedule.trip(key, piece) is some(other) {
      other.departs <= previous.departs or leg.departs <= other.departs
    }
  }
}

// The harm that the rule is to prevent: a piece that's booked on two trains at once.
pub proof fn trips_never_overlap(
  schedule: Schedule,
  piece: Text,
  key: LegKey,
  later_key: LegKey,
  leg: Leg,
  later: Leg,
) {
  require all_trips_join_up(schedule), key != later_key, leg.departs <= later.departs
  require schedule.trip(key, piece) == leg, schedule.trip(later_key, piece) == later
  claim leg.arrives <= later.departs
  decreases (later.departs - leg.departs).micros()

  prove every other: LegKey {
    if schedule.trip(other, piece) is some(between)
        and leg.departs < between.departs < later.departs {
      leg.arrives <= between.departs
    }
  } by {
    if schedule.trip(other, piece) is some(trip) {
      trips_never_overlap(schedule, piece, key, other, leg, trip)
    }
  }
}

// A piece that has trips hasn't been entered again somewhere else.
pub spec fn keeps_first_depots(before: Schedule, after: Schedule) -> Bool {
  every piece: Text {
    every key: LegKey {
      if after.trip(key, piece) is not none {
        after.pieces.row(piece)?.first_depot == before.pieces.row(piece)?.first_depot
      }
    }
  }
}

// Whether the change keeps every piece starting each trip where its previous trip ended.
pub fn trips_join_up(before: Schedule, after: Schedule) -> Bool {
  claim if result
      and after.legs.has_same_origin(before.legs)
      and after.finds_trips()
      and keeps_first_depots(before, after)
      and all_trips_join_up(before) {
    all_trips_join_up(after)
  } by {
    neighbors_are_enough(before, after)
  }

  changed_keys(before.legs, after.legs).all(key => {
    (before.legs.get(key) is not some(old_leg) or joins_up_around(after, old_leg))
      and (after.legs.get(key) is not some(new_leg) or joins_up_around(after, new_leg))
  })
}

// Adding or removing a trip can only break the joins on each side of it.
fn joins_up_around(schedule: Schedule, changed: Leg) -> Bool {
  claim if result and schedule.finds_trips() { is_sound_around(schedule, changed) }

  changed.train.pieces().all(piece => joins_up_at(schedule, piece, changed.departs))
}

fn joins_up_at(schedule: Schedule, piece: Text, moment: Moment) -> Bool {
  claim if result and schedule.finds_trips() { is_sound_at(schedule, piece, moment) }

  trips = schedule.next_trips(piece, moment)
  next = trips.first() else return true
  if not next.can_start_from(schedule.place_before(piece, moment)) { return false }
  trips.get(1) is not some(following) or following.can_start_from(next.end())
}
