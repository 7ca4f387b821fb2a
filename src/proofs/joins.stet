// Why it's enough to look next to the legs that a change edits.
part of joins

spec fn is_sound_around(schedule: Schedule, changed: Leg) -> Bool {
  every piece: Text {
    if changed.train.has(piece) { is_sound_at(schedule, piece, changed.departs) }
  }
}

// The rule holds for the joins that this moment falls in, or at either end of.
spec fn is_sound_at(schedule: Schedule, piece: Text, moment: Moment) -> Bool {
  has_no_tie_at(schedule, piece, moment)
    and if has_no_ties(schedule, piece) { has_no_gap_at(schedule, piece, moment) }
}

spec fn has_no_tie_at(schedule: Schedule, piece: Text, moment: Moment) -> Bool {
  every key: LegKey {
    every other: LegKey {
      if schedule.trip(key, piece)?.departs == moment
          and schedule.trip(other, piece)?.departs == moment {
        key == other
      }
    }
  }
}

spec fn has_no_gap_at(schedule: Schedule, piece: Text, moment: Moment) -> Bool {
  every key: LegKey {
    if schedule.trip(key, piece) is some(leg) and moment <= leg.departs {
      (if is_first(schedule, piece, leg) { schedule.pieces.row(piece)?.first_depot == leg.from })
        and every other: LegKey {
          if schedule.trip(other, piece) is some(previous)
              and previous.departs <= moment
              and are_in_a_row(schedule, piece, previous, leg) {
            previous.to == leg.from and previous.arrives <= leg.departs
          }
        }
    }
  }
}

spec fn is_sound_around_changes(before: Schedule, after: Schedule) -> Bool {
  every key: LegKey {
    if before.legs.row(key) != after.legs.row(key) {
      (if before.legs.row(key) is some(leg) { is_sound_around(after, leg) })
        and (if after.legs.row(key) is some(leg) { is_sound_around(after, leg) })
    }
  }
}

// A join that's new has a changed leg at one end, or else one has been taken from between its ends.
proof fn neighbors_are_enough(before: Schedule, after: Schedule) {
  require all_trips_join_up(before), keeps_first_depots(before, after)
  require is_sound_around_changes(before, after)
  claim all_trips_join_up(after)

  prove every piece: Text { has_no_ties(after, piece) }
  prove every piece: Text { has_no_gaps(after, piece) }
}
