// The things that a draft can take off and put back.
part of draft

// What either goes or doesn't: all of a booking's own trains, or one empty trailer on one leg.
pub type Unit = booking(BookingId) | empty(EmptyId)

pub data DraftBooking {
  saved_id: Text,
  turn: Int,                     // its place in the order of booking
  stints: List<StintId> = [],    // its own, its empties' and those of the empties that it pulls
  empties: List<EmptyId> = [],   // that are fetched for it
  guests: List<BookingId> = [],  // the bookings whose empties it pulls
  is_read: Bool = false,
  is_in_doubt: Bool = false,
  is_going: Bool = true,
}

pub data Empty {
  leg: LegKey,
  trailer: Text,
  booking: BookingId,          // that it's fetched for
  host: BookingId,             // whose train pulls it
  stints: List<StintId> = [],  // its own, its dolly's and those that are `behind` it
  is_going: Bool = true,       // Even so, it only rides if `booking` and `host` go.
}

pub fn Draft.is_going(self, unit: Unit) -> Bool {
  match unit {
    :booking(booking) => booking.is_going
    :empty(empty) => empty.is_going
  }
}

// The booking itself, or the one that an empty is fetched for.
pub fn Draft.booking_of(self, unit: Unit) -> BookingId {
  match unit {
    :booking(booking) => booking
    :empty(empty) => empty.booking
  }
}

// What can't go without the stint.
pub fn Draft.unit_of(self, stint: StintId) -> Unit {
  stint.unit else panic("nothing changes the trips that have left")
}

// The first unit that has to be put back before this one can make its trips, which may be itself.
fn Draft.blocker_of(self, unit: Unit) -> Unit? {
  if unit is :empty(empty) {
    if not empty.booking.is_going { return Unit.booking(empty.booking) }
    if not empty.host.is_going { return Unit.booking(empty.host) }
  }

  if @is_going(unit) { none } else { unit }
}

// In the order of booking.
pub fn Draft.stranded(self) -> List<BookingId> {
  @in_doubt.filter(booking => not booking.is_going).sorted_by(booking => booking.turn)
}

// In the order of the bookings that they're fetched for.
pub fn Draft.empties_left_off(self) -> List<EmptyId> {
  empties = List.filled_by(@empties.size, i => EmptyId(i))
  empties.filter(empty => not empty.is_going).sorted_by(empty => empty.booking.turn)
}
