// The pieces that a new booking can use: those at the end of their booked trips, by depot. A piece
// that still has a trip to make isn't here, since moving it would strand that trip.
import ./piece { Kind }

// `is_in_use` means that the booking that's being planned has brought it here.
pub data Parked { code: Text, kind: Kind, since: Moment, is_in_use: Bool = false }

pub type Yards { by_depot: Map<Text, List<Parked>> = Map() }

pub fn Yards.new() -> Yards { Yards {} }

pub spec fn Yards.parked_at(self, depot: Text) -> [Parked] { @by_depot.get(depot) else [] }

pub fn Yards.park(edit self, depot: Text, take parked: Parked) {
  claim @parked_at(depot) == (old self).parked_at(depot) + [old parked]
  claim every other: Text {
    if other != depot { @parked_at(other) == (old self).parked_at(other) }
  }

  @by_depot.get_or_insert(depot, []).push(parked)
}

// When the depot first has a piece of this kind to spare.
pub fn Yards.first_free(self, depot: Text, kind: Kind) -> Moment? {
  yard = try @by_depot.get(depot)
  yard.filter_map(parked => if parked.kind == kind { parked.since } else { none }).min()
}

pub fn Yards.has(self, depot: Text, kind: Kind, needed_at: Moment, count: Size = 1) -> Bool {
  yard = @by_depot.get(depot) else return false
  yard.count(parked => parked.kind == kind and parked.since <= needed_at) >= count
}

// Removes a piece that will be at the depot in time, and returns it.
pub fn Yards.pick(edit self, depot: Text, kind: Kind, needed_at: Moment) -> Parked? {
  spec before = (old self).parked_at(depot)
  claim (result is none)
    == not before.any(parked => parked.kind == kind and parked.since <= needed_at)
  claim if result is some(picked) {
    any i in 0..before.size {
      before[i] == picked
        and before[i].kind == kind
        and before[i].since <= needed_at
        and @parked_at(depot) == before[..i] + before[i + 1..]
    }
  }

  edit yard = try @by_depot.get(depot)
  yard.remove(try best(yard, kind, needed_at))
}

fn best(yard: [Parked], kind: Kind, needed_at: Moment) -> Size? {
  claim (result is none)
    == not yard.any(parked => parked.kind == kind and parked.since <= needed_at)
  claim if result is some(i) {
    i < yard.size and yard[i].kind == kind and yard[i].since <= needed_at
  }

  var found: Size? = none
  for i, parked in yard {
    if parked.kind != kind or parked.since > needed_at { continue }
    if found is not some(leader) or is_better(parked, yard[leader]) { found = i }
  }

  found
}

// A booking keeps to its own pieces, in the order that they came, so that drivers recouple as
// little as they can. Otherwise it takes the last to arrive, which leaves the others for earlier
// loads.
fn is_better(parked: Parked, other: Parked) -> Bool {
  if parked.is_in_use != other.is_in_use { return parked.is_in_use }
  if parked.is_in_use { parked.since < other.since } else { parked.since > other.since }
}
