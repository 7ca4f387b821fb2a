// Settles a cancellation or a repair. It finds stand-ins for the trains that would lack a piece,
// and the bookings that can't go at all. There are four stages.
//
// 1. draft.stet makes a draft of the schedule, without what was lost. Bookings and empty trailers
//    can be taken off it and put back, and it says where there's a shortfall of spares. It decides
//    nothing about who goes.
// 2. rounds.stet ends every shortfall, by taking off whatever has the least claim to a spare.
//    That's quick and follows the order of booking, but it may strand a booking for nothing.
// 3. rescue.stet tries to put each stranded booking back, without taking off any other.
// 4. The draft picks the spares that stand in, and lists the legs that change (draft/writing.stet).
//
// The rounds and the rescue both use search.stet, which tries the ways to end a shortfall without
// stranding anyone. step_limits.stet bounds their work. The schedule itself stays as it is, until
// cancellation.stet carries out the result.
import ./cancellation { Loss }
import ./draft { Draft }
import ./rescue
import ./rounds
import ./schedule { Leg, LegKey, Schedule }
import ./stand_ins { StandIns }
import ./step_limits

pub data Settlement {
  stranded: List<Text>,
  shortened_legs: Map<LegKey, Leg?>,
  stand_ins: StandIns,

  // Tests go by these to tell which of README.md's limits were reached.
  went_in_circles: Bool,
  is_search_complete: Bool,
}

pub fn settle(
  booked: Schedule,
  loss: Loss,
  now: Moment,
  search_steps: Int = step_limits.rescue,
) -> Settlement {
  var draft = Draft(booked, loss, now)
  went_in_circles = not rounds.run(edit draft)
  is_search_complete = rescue.run(edit draft, search_steps)
  Settlement {
    stranded: draft.stranded().map(booking => draft.bookings[booking].saved_id),
    shortened_legs: draft.shortened_legs(),
    stand_ins: draft.into_stand_ins(),
    went_in_circles,
    is_search_complete,
  }
}

// The trips that are left join up once `stand_ins` has been applied.
pub fn Settlement.withdraw_trips(self, edit schedule: Schedule) {
  claim schedule.keeps_bookings_and_runs(old schedule)

  for key, shortened in @shortened_legs {
    if shortened is some(leg) { schedule.legs.put(key, leg) } else { schedule.legs.remove(key) }
  }
}
