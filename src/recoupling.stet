// What stays on a truck between two legs. Coupling lists, jobs and stand-ins all go by this.
import ./schedule { Leg, Schedule }

// Whether each of these pieces is ahead of the next in `towed`.
pub spec fn is_in_order(pieces: [Text], towed: [Text]) -> Bool {
  every i in 1..pieces.size {
    any back in 0..towed.size {
      towed[back] == pieces[i] and towed[..back].has(pieces[i - 1])
    }
  }
}

// The pieces that stay on the truck from one leg to the next. Any that change places come off,
// along with all that's behind them.
pub fn stays_coupled(schedule: Schedule, leg: Leg, next: Leg) -> List<Text> {
  claim every piece in result {
    leg.train.towed().has(piece) and next.train.towed().has(piece)
  }

  // They're in the same order in both trains.
  claim is_in_order(result, leg.train.towed()) and is_in_order(result, next.train.towed())

  next_towed = next.train.towed()
  arriving =
    leg.train.towed().filter(it => next_towed.has(it) and may_stay(schedule, leg, next, it))
  leaving = next_towed.filter(piece => arriving.has(piece))
  var count = 0
  while count < arriving.size and leaving.get(count) == arriving[count] { count += 1 }
  arriving[..count]
}

// While a truck waits, another run may need one of its pieces, or a later booking may put one on
// its next leg. So it then keeps only those of its own that go nowhere else meanwhile.
fn may_stay(schedule: Schedule, leg: Leg, next: Leg, piece: Text) -> Bool {
  if next.departs == leg.arrives { return true }
  leg.train.fetched_for(piece) is none
    and next.train.fetched_for(piece) is none
    and not next.recoupled.has(piece)
    and schedule.last_trip_before(piece, next.departs)?.departs == leg.departs
}
