// Counts whether one depot has enough spares of one kind. A spare stays until it's taken, so that
// doesn't depend on which of them each train gets.
import ./draft { PieceId, StintId }

pub data Freed is Ordered { since: Moment, piece: PieceId }

// A train's need for a stand-in. `turn` is its booking's place in the order of booking.
pub data Need is Ordered { at: Moment, turn: Int, is_for_empty: Bool, stint: StintId }

// There are too few spares by `at`, and `loser` is the need that has the least claim to one.
pub data Shortfall { at: Moment, loser: Need }

// Both lists are in order of time.
pub data Stock { spares: List<Freed> = [], needs: List<Need> = [] }

pub fn Stock.toggle_spare(edit self, spare: Freed) { _ = toggle(edit @spares, spare) }
pub fn Stock.toggle_need(edit self, need: Need) { _ = toggle(edit @needs, need) }

// Adds the item to a sorted list, or removes it if it's there. Returns its position.
pub fn toggle<T: Ordered + Plain>(edit sorted: List<T>, item: T) -> Size {
  position = sorted.partition_point(other => other < item)
  if sorted.get(position) == item {
    _ = sorted.remove(position)
  } else {
    sorted.insert(position, item)
  }

  position
}

// Only the needs of the bookings up to `last_turn` count.
pub fn Stock.shortfall(self, last_turn: Int) -> Shortfall? {
  var taken = 0, first_unmet: Moment? = none, competing = 0
  for i, need in @needs {
    if need.turn > last_turn { continue }
    if @spares.get(taken) is some(spare) and spare.since <= need.at {
      taken += 1
    } else {
      first_unmet = first_unmet else need.at
      competing = i + 1
    }
  }

  at = try first_unmet
  rivals = @needs[..competing].filter(need => need.turn <= last_turn)
  loser = rivals.max_by(it => (it.turn, it.is_for_empty, it.stint)) else panic("one is unmet")
  Shortfall { at, loser }
}
