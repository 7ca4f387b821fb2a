// Judges when a new booking's trains leave, and with which trucks, by the trips alone.
import ./replay { Trip }
import ./samples { hour, kind_of }
import ./schedule { Load }
import ./state { State }

// A time that a piece spends at a depot, with the trips that bring it and take it away.
data Stay { piece: Text, depot: Text, brought_by: Trip?, taken_by: Trip? = none }

fn Stay.since(self) -> Moment { @brought_by?.arrives else hour(0) }

fn stays_of(state: State, trips: [Trip]) -> List<Stay> {
  var ended = List<Stay>()
  var current = Map.of(state.schedule.pieces.all().to_list(), ((code, it)) => {
    (code, Stay { piece: code, depot: it.first_depot, brought_by: none })
  })

  for trip in trips {
    for (piece, _) in trip.users() {
      stay = current.get(piece) else panic("it's in the fleet")
      ended.push(Stay { ..stay, taken_by: trip })
      current[piece] = Stay { piece, depot: trip.to, brought_by: trip }
    }
  }

  ended
    + current.values().filter(stay => state.schedule.pieces.get(stay.piece)?.is_in_service == true)
}

fn stay_before(stays: [Stay], trip: Trip, piece: Text) -> Stay {
  stays.first_where(stay => stay.piece == piece and stay.taken_by == trip)
    else panic("it's on that trip")
}

// A trip with some of the load, and when its own pieces were at the depot for it.
pub data Departure {
  trip: Trip,
  truck_at: Moment,
  trailers_at: List<Moment>,  // from front to back
  ready_at: Moment,           // for the last of its trailers and dollies
  has_driven_back: Bool,
}

fn is_drive_back(trip: Trip?, id: Text) -> Bool {
  trip is some(made) and made.booking == id and made.loaded().is_empty()
}

// `all` has each depot's trains in the order that their trailers came. Ties go to the first to
// leave, and then to the longest.
pub type Departures { id: Text, stays: List<Stay>, pub readonly all: List<Departure> }

pub fn Departures.new(state: State, trips: [Trip], id: Text, load: Load) -> Departures {
  stays = stays_of(state, trips)
  var all = List<Departure>()
  for trip in trips {
    if trip.booking != id or trip.loaded().is_empty() { continue }
    var trailers_at = List<Moment>(), ready_at = load.departs
    for towed in trip.towed {
      if towed.empty_for is not none { continue }
      trailer_at = max(stay_before(stays, trip, towed.trailer).since(), load.departs)
      trailers_at.push(trailer_at)
      ready_at = max(ready_at, trailer_at)
      if towed.dolly is some(dolly) {
        ready_at = max(ready_at, stay_before(stays, trip, dolly).since())
      }
    }

    truck = stay_before(stays, trip, trip.truck)
    has_driven_back = is_drive_back(truck.brought_by, id)
    all.push(Departure { trip, truck_at: truck.since(), trailers_at, ready_at, has_driven_back })
  }

  all.sort_by(
    train => (
      train.trailers_at[0],
      train.last_trailer_at(),
      train.trip.departs,
      -train.trailers_at.size,
    )
  )
  Departures { id, stays, all }
}

fn Departure.last_trailer_at(self) -> Moment { @trailers_at[@trailers_at.size - 1] }

// When each truck that was spare for this train got to its depot. Such a truck has nothing more to
// do, unless that's to take trailers that came after this train's.
fn Departures.spare_trucks(self, train: Departure) -> List<Moment> {
  @stays.filter_map(stay => {
    if kind_of(stay.piece) != :truck or stay.depot != train.trip.from { return none }
    is_spare = stay.taken_by is none
      or @all.any(
        other => stay.taken_by == other.trip and other.last_trailer_at() > train.last_trailer_at()
      )
    if is_spare and not is_drive_back(stay.brought_by, @id) { stay.since() } else { none }
  })
}

pub fn Departures.check_drives_back(self) {
  for train in @all {
    if train.has_driven_back {
      expect @spare_trucks(train).all(since => since > train.trip.departs)
    }
  }
}

// A train waits for nothing but its own pieces, and not for its truck if another is spare.
pub fn Departures.check_waits(self) {
  for train in @all {
    expect train.trip.departs == max(train.ready_at, train.truck_at)
    expect @spare_trucks(train).all(since => train.trip.departs <= max(train.ready_at, since))
  }
}

// When the trailers of this train, and of those behind it, got to its depot.
pub fn Departures.still_to_go(self, position: Size) -> List<Moment> {
  @all[position..]
    .filter(train => train.trip.from == @all[position].trip.from)
    .flat_map(train => train.trailers_at)
}

// Each train has the trailers that came first, of those that were still to go.
pub fn Departures.check_order(self) {
  for position in 0..@all.size { expect @still_to_go(position).is_sorted() }
}

// How many trains leave their depot after one whose trailers came later.
pub fn Departures.count_passed(self) -> Int {
  @all.count(train => @all.any(other => {
    other.trip.from == train.trip.from
      and other.last_trailer_at() > train.last_trailer_at()
      and other.trip.departs < train.trip.departs
  }))
}
