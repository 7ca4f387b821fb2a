// Hands 14,000 runs that have one driver from truck to truck, on the built server.
import json { Json }
import web
import ./harness { add_piece, book, log_in, put_depot, put_road, send_in_time, start, stop }

data Hired is Json { id: Text }
data Run is Json { truck: Text, driver: Text }

fn main() {
  server = start()
  api = log_in()
  hiring = `{"name":"dot","password":"a long password","role":"driver"}`
  driver = api.post_json<Hired>("/staff", hiring).id
  run_ids = book_runs(api, driver)

  for truck in ["K2", "K1"] {
    form = json.object().put("truck", truck).finish()
    if send_in_time(api, "PUT", "/runs/{run_ids[0]}/truck", form).status != 200 {
      panic("the choice was refused")
    }
  }

  if send_in_time(api, "POST", "/equipment/K1/out-of-service", "\{}").status != 200 {
    panic("the repair was refused")
  }

  for id in run_ids {
    if api.get_json<Run>("/runs/{id}") != (Run { truck: "K2", driver }) {
      panic("a run has the wrong truck or driver")
    }
  }

  stop(server)
}

// K1 and T1 go there and back in turn, and K2 is spare.
fn book_runs(api: web.Client, driver: Str) -> List<Text> {
  for code in ["A", "B"] { put_depot(api, code) }
  put_road(api, "A", "B", 3, minutes: 240)
  for (code, kind) in [("K1", "truck"), ("K2", "truck"), ("T1", "trailer")] {
    add_piece(api, code, kind, "A")
  }

  tomorrow = Clock.now() + 24h
  form = json.object().put("driver", driver).finish()
  var run_ids = List<Text>()
  for i in 0..14_000 {
    (from, to) = if i % 2 == 0 { ("A", "B") } else { ("B", "A") }
    id = "{book(api, from, to, tomorrow + 6h * i, 1).id}-1"
    _ = api.request("/runs/{id}/driver", web.Request { method: "PUT", body: :json(form) })
    run_ids.push(id)
  }

  run_ids
}
