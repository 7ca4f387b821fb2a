// Starts the built server for the scripts in this folder, and calls it as the fleet manager.
import exec
import json { Json }
import settings
import web

data Login is Json { name: Text, password: Text }
data Session is Json { token: Text }

// Starts the server, and waits until it says that it's ready.
pub fn start() -> exec.Child {
  program = settings.program("PROGRAM") else panic("PROGRAM isn't set")
  options = exec.Start {
    output: :pipe,
    error: :inherit,
    overrides: exec.any_environment(),
    settings: [
      exec.EnvVar { name: "MANAGER_NAME", value: "meg" },
      exec.EnvVar { name: "MANAGER_PASSWORD", value: "a long password" },
    ],
  }

  :started(server) = exec.start(program, options) else panic("the server didn't start")
  if Exec.stream(server, :output)?.next() is none { panic("the server didn't start") }
  server
}

pub fn log_in() -> web.Client {
  url = settings.url("URL") else panic("URL isn't set")
  var api = web.Client { site: web.site(url) }
  login = Login { name: "meg", password: "a long password" }
  token = api.post_json<Session>("/login", json.encode(login)).token
  api.auth = web.bearer_from_secret(copy token, url)
  api
}

pub fn put_depot(api: web.Client, code: Str) {
  _ = api.request("/depots/{code}", web.Request { method: "PUT", body: :json(`{"name":"Depot"}`) })
}

// The road takes a minute.
pub fn put_road(api: web.Client, from: Str, to: Str, max_trailers: Int) {
  form = json.object().put("minutes", 1).put("max_trailers", max_trailers).finish()
  _ = api.request("/roads/{from}/{to}", web.Request { method: "PUT", body: :json(form) })
}

pub fn add_pieces(api: web.Client, count: Int, kind: Str, depot: Str) {
  for i in 0..count {
    code = "{depot}-{kind.upper_ascii()}-{i}"
    form = json.object().put("code", code).put("kind", kind).put("depot", depot).finish()
    _ = api.post("/equipment", :json(form))
  }
}

pub data Booking { id: Text, status: Text, trailers: List<Text> }
pub Booking is Json

pub fn book(api: web.Client, from: Str, to: Str, departs: Moment, trailers: Int) -> Booking {
  form = json.object().put("customer", "Someone").put("from", from).put("to", to)
  api.post_json<Booking>(
    "/bookings",
    form.put("departs", "{departs}").put("trailers", trailers).finish(),
  )
}
