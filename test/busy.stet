// Books a load that has to look for dollies, on a built server with 195,000 legs ahead.
import web
import ./harness { add_pieces, book, log_in, put_depot, put_road, start, stop }

fn main() {
  server = start()
  api = log_in()
  later = fill_schedule(api)

  // The limit grows at H0, so each of this load's trains looks for a dolly there.
  for code in ["P", "Q"] { put_depot(api, code) }
  put_road(api, "P", "H0", 1)
  put_road(api, "H0", "Q", 2)
  add_pieces(api, 1, "truck", "P")
  add_pieces(api, 20, "trailer", "P")
  if book(api, "P", "Q", later, 20).trailers.size != 20 { panic("the load is short") }

  stop(server)
}

// One truck shuttles twenty trailers up and down a highway. Returns a time when it has finished.
fn fill_schedule(api: web.Client) -> Moment {
  for i in 0..=50 { put_depot(api, "H{i}") }
  for i in 0..50 { put_road(api, "H{i}", "H{i + 1}", 1) }
  add_pieces(api, 1, "truck", "H50")
  add_pieces(api, 20, "trailer", "H50")

  var departs = Clock.now() + 24h
  for i in 0..100 {
    (from, to) = if i % 2 == 0 { ("H50", "H0") } else { ("H0", "H50") }
    _ = book(api, from, to, departs, 20)
    departs += 48h
  }

  departs
}
