// One depot's spares of one kind, and the vacancies that they have to fill.
import ./draft { StintId }
import ./sorted_list
import ./stand_ins { Spare, StandIns }

// A place in a train that a stand-in has to fill. `turn` is its booking's place in the order of
// booking.
pub data Vacancy is Ordered { at: Moment, turn: Int, is_for_empty: Bool, stint: StintId }

// There are too few spares by `at`, and `loser` is the vacancy that has the least claim to one.
pub data Shortfall { at: Moment, loser: Vacancy }

// Both lists are sorted, and so are in order of time.
pub type Stock { spares: List<Spare> = [], pub readonly vacancies: List<Vacancy> = [] }

pub fn Stock.new() -> Stock { Stock {} }

pub fn Stock.add_spare(edit self, take spare: Spare) { sorted_list.add(edit @spares, spare) }
pub fn Stock.remove_spare(edit self, spare: Spare) { sorted_list.remove(edit @spares, spare) }

pub fn Stock.add_vacancy(edit self, vacancy: Vacancy) { sorted_list.add(edit @vacancies, vacancy) }

pub fn Stock.remove_vacancy(edit self, vacancy: Vacancy) {
  sorted_list.remove(edit @vacancies, vacancy)
}

// Only the vacancies of the bookings up to `last_turn` count. A spare stays until it's taken, so
// this doesn't depend on which of them each train gets.
pub fn Stock.shortfall(self, last_turn: Int) -> Shortfall? {
  var taken = 0, first_unmet: Moment? = none, competing = 0
  for i, vacancy in @vacancies {
    if vacancy.turn > last_turn { continue }
    if @spares.get(taken) is some(spare) and spare.since <= vacancy.at {
      taken += 1
    } else {
      first_unmet = first_unmet else vacancy.at
      competing = i + 1
    }
  }

  at = try first_unmet
  rivals = @vacancies[..competing].filter(vacancy => vacancy.turn <= last_turn)
  loser = rivals.max_by(it => (it.turn, it.is_for_empty, it.stint)) else panic("one is unmet")
  Shortfall { at, loser }
}

// Removes and returns the last spare to arrive in time. A tie goes to the code that sorts first, of
// the pieces that will really be there.
pub fn Stock.pick(edit self, needed_at: Moment, stand_ins: StandIns) -> Spare? {
  in_time = @spares[..@spares.partition_point(spare => spare.since <= needed_at)]
  latest = try in_time.last()?.since

  // Thousands that have never moved may tie. But none is a stand-in, so they're already in order.
  if latest == Moment.epoch() { return @spares.remove(0) }

  first_tied = in_time.partition_point(spare => spare.since < latest)
  best = try in_time[first_tied..].find_min_by(spare => stand_ins.piece_in(spare))
  @spares.remove(first_tied + best)
}
