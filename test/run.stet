// Books a load on the built server, and checks that it's really on the disk.
import exec
import ./harness { Booking, add_pieces, book, log_in, put_depot, put_road, start, stop }

fn main() {
  var server = start()
  api = log_in()
  for code in ["DRW", "ASP"] { put_depot(api, code) }
  put_road(api, "DRW", "ASP", 3)
  for (count, kind) in [(1, "truck"), (3, "trailer"), (2, "dolly")] {
    add_pieces(api, count, kind, "DRW")
  }

  booking = book(api, "DRW", "ASP", Clock.now() + 24h, 3)

  _ = exec.stop(server, :kill, 0s)
  server = start()
  if api.get_json<Booking>("/bookings/{booking.id}") != booking { panic("the booking is lost") }
  stop(server)
}
