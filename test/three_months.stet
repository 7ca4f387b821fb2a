// Cancels early loads and takes pieces out of service, on a built server with 100 trucks and
// thousands of bookings that hang on one another.
import json { Json }
import web
import ./harness {
  Booking, add_piece, book, log_in, put_depot, put_road, send_in_time, start, stop,
}

// Each load is three digits: its two depots and its trailers. This Python draws them:
//
//     import random
//     r = random.Random(1)
//     for _ in range(4320):  # a load every half hour for 90 days
//         a, b = r.sample(range(10), 2)
//         print(f"{a}{b}{r.randint(1, 3)}")
const loads: [u8] = embed "loads.txt"

data Named is Json { id: Text }
data Refusal is Json { error: Text, bookings: List<Named> }

fn main() {
  server = start()
  api = log_in()

  // The two schedules share no depot or piece.
  for (suffix, gap, expected) in [("", 30m, 3_697), ("-B", 15m, 3_390)] {
    enter_fleet(api, suffix)
    ids = book_loads(api, suffix, gap)
    if ids.size != expected { panic("the wrong number of loads were booked") }
    for id in ids[..10] {
      if api.get_json<Booking>("/bookings/{id}").status == "canceled" { continue }
      carry_out(api, "/bookings/{id}/cancel")
    }

    for code in ["K0", "K1", "T0"] { carry_out(api, "/equipment/{code}{suffix}/out-of-service") }
  }

  stop(server)
}

fn enter_fleet(api: web.Client, suffix: Str) {
  for i in 0..10 { put_depot(api, "P{i}{suffix}") }
  for i, limit in [3, 3, 2, 3, 3, 2, 3, 3, 2] {
    put_road(api, "P{i}{suffix}", "P{i + 1}{suffix}", limit, minutes: 240)
  }

  for (letter, kind, count) in [("K", "truck", 100), ("T", "trailer", 250), ("D", "dolly", 150)] {
    for i in 0..count {
      add_piece(api, "{letter}{i}{suffix}", kind, "P{i % 10}{suffix}")
    }
  }
}

// Returns the ids of those that weren't refused.
fn book_loads(api: web.Client, suffix: Str, gap: Duration) -> List<Text> {
  tomorrow = Clock.now() + 24h
  var ids = List<Text>()
  for i, digits in loads.words().list() {
    (from, to) = ("P{Char(digits[0])}{suffix}", "P{Char(digits[1])}{suffix}")
    booking = book(api, from, to, tomorrow + gap * i, digits[2] - '0') catch _ { continue }
    ids.push(booking.id)
  }

  ids
}

// Sends back the names of any bookings that it would strand.
fn carry_out(api: web.Client, path: Url) {
  reply = send_in_time(api, "POST", path, "\{}")
  if reply.status == 200 { return }
  if reply.status != 409 { panic("it got neither 200 nor 409") }

  refusal = json.decode<Refusal>(reply.body)
  form = json.object().put("also_cancel", refusal.bookings.map(it => it.id)).finish()
  if refusal.error != "would_strand" or send_in_time(api, "POST", path, form).status != 200 {
    panic("it didn't go ahead with the names that it gave")
  }
}
