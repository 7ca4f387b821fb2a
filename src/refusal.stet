// A 409 that names the bookings that are in the way.
import json { Json }
import server/http { Response }
import ./schedule { Schedule }

data Named is Json { id: Text, customer: Text, from: Text, to: Text, departs: Moment }
data Refusal is Json { error: Text, message: Text, bookings: List<Named> }

// The bookings are listed in order of departure.
pub fn naming(schedule: Schedule, booking_ids: [Text], code: Str, message: Str) -> Response {
  var bookings = booking_ids.map(id => {
    load = schedule.booking(id).load
    Named { id, customer: load.customer, from: load.from, to: load.to, departs: load.departs }
  })

  bookings.sort_by(named => named.departs)
  http.json(409, json.encode(Refusal { error: code, message, bookings }))
}
