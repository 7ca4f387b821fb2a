// Gives a long chain of bookings a stand-in and then a chosen truck on the built server, and
// cancels it. Then it books the largest load with the roads and the fleet at their quotas.
import json { Json }
import web
import ./harness { Booking, add_pieces, book, log_in, put_depot, put_road, start, stop }

data Canceled is Json { stranded: List<Text>, changed: List<Text> }
data Run is Json { truck: Text }

fn main() {
  server = start()
  api = log_in()
  for i in 0..=100 { put_depot(api, "D{i}") }
  cancel_long_chain(api)
  book_at_the_quotas(api)
  stop(server)
}

// The longest train shuttles between D1 and D2, so all its bookings hang on the one that brings it.
fn cancel_long_chain(api: web.Client) {
  put_road(api, "D0", "D1", 10)
  put_road(api, "D1", "D2", 10)
  for (count, kind) in [(1, "truck"), (10, "trailer"), (9, "dolly")] {
    add_pieces(api, count, kind, "D0")
  }

  tomorrow = Clock.now() + 24h
  first = book(api, "D0", "D1", tomorrow, 10)
  var later = List<Text>()
  for i in 1..=4_000 {
    later.push(book(api, "D{2 - i % 2}", "D{1 + i % 2}", tomorrow + 1m * i, 10).id)
  }

  add_pieces(api, 1, "dolly", "D1")
  _ = api.post("/equipment", :json(`{"code":"SPARE","kind":"truck","depot":"D0"}`))
  if api.post_json<Canceled>("/equipment/D0-TRUCK-0/out-of-service", "\{}").changed
      != [first.id] + later {
    panic("the wrong bookings had a stand-in")
  }

  _ = api.request("/equipment/D0-TRUCK-0/out-of-service", web.Request { method: "DELETE" })
  choice = web.Request { method: "PUT", body: :json(`{"truck":"D0-TRUCK-0"}`) }
  _ = api.request("/runs/{first.id}-1/truck", choice)
  if api.get_json<Run>("/runs/{later[later.size - 1]}-1").truck != "D0-TRUCK-0" {
    panic("the chosen truck didn't take over the last run")
  }

  form = json.object().put("also_cancel", later).finish()
  if api.post_json<Canceled>("/bookings/{first.id}/cancel", form).stranded != later {
    panic("the wrong bookings were stranded")
  }
}

fn book_at_the_quotas(api: web.Client) {
  var roads = 0
  for from in 0..=100 {
    for to in from + 1..=100 {
      if roads == 5_000 { break }
      put_road(api, "D{from}", "D{to}", 1)
      roads += 1
    }
  }

  add_pieces(api, 1, "truck", "D3")
  add_pieces(api, 9_977, "trailer", "D3")
  if book(api, "D3", "D100", Clock.now() + 24h, 20).trailers.size != 20 {
    panic("the load is short")
  }

  extra = web.Request { method: "POST", body: :json(`{"code":"X","kind":"dolly","depot":"D3"}`) }
  :response(refusal) = api.send("/equipment", extra) else panic("the server didn't answer")
  if refusal.status != 409 { panic("the fleet went over its quota") }
}
