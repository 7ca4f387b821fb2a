// Judges when a new booking's trains leave, and with which trucks, by the trips alone.
import ./replay { Trip }
import ./samples { hour, kind_of }
import ./schedule { Load }
import ./state { State }

// A time that a piece spends at a depot, with the trips that bring it and take it away.
data Stay { piece: Text, depot: Text, brought_by: Trip?, taken_by: Trip? = none }

fn Stay.since(self) -> Moment { @brought_by?.arrives else hour(0) }

fn stays_of(state: State, trips: [Trip]) -> List<Stay> {
  var ended = List<Stay>()
  var current = Map.of(state.schedule.pieces.all().to_list(), ((code, it)) => {
    (code, Stay { piece: code, depot: it.first_depot, brought_by: none })
  })

  for trip in trips {
    for (piece, _) in trip.users() {
      stay = current.get(piece) else panic("it's in the fleet")
      ended.push(Stay { ..stay, taken_by: trip })
      current[piece] = Stay { piece, depot: trip.to, brought_by: trip }
    }
  }

  ended + current.values()
}

// A trip with some of the load, and when each of its own pieces was at the depot for it.
pub data Departure {
  trip: Trip,
  first_trailer: Moment,
  last_trailer: Moment,
  has_driven_back: Bool,
}

fn is_drive_back(trip: Trip?, id: Text) -> Bool {
  trip is some(made) and made.booking == id and made.loaded().is_empty()
}

pub type Departures { id: Text, stays: List<Stay>, pub readonly all: List<Departure> }

pub fn Departures.new(state: State, trips: [Trip], id: Text, load: Load) -> Departures {
  stays = stays_of(state, trips)
  all = trips.filter(trip => trip.booking == id).filter_map(trip => {
    ending = stays.filter(stay => stay.taken_by == trip)
    truck = ending.first_where(stay => stay.piece == trip.truck) else panic("it has a truck")
    trailers = ending
      .filter(stay => trip.loaded().has(stay.piece))
      .map(stay => max(stay.since(), load.departs))
    Departure {
      trip,
      first_trailer: try trailers.min(),
      last_trailer: try trailers.max(),
      has_driven_back: is_drive_back(truck.brought_by, id),
    }
  })

  Departures { id, stays, all }
}

// When each truck that was spare for this train got to its depot. Such a truck has nothing more to
// do, unless that's to take trailers that came after this train's.
fn Departures.spare_trucks(self, train: Departure) -> List<Moment> {
  @stays.filter_map(stay => {
    if kind_of(stay.piece) != :truck or stay.depot != train.trip.from { return none }
    is_spare = stay.taken_by is none
      or @all.any(other => stay.taken_by == other.trip and other.last_trailer > train.last_trailer)
    if is_spare and not is_drive_back(stay.brought_by, @id) { stay.since() } else { none }
  })
}

pub fn Departures.check_drives_back(self) {
  for train in @all {
    if train.has_driven_back {
      expect @spare_trucks(train).all(since => since > train.trip.departs)
    }
  }
}
