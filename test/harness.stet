// Runs the built server for the scripts in this folder, and calls it as the fleet manager.
import exec
import json { Json }
import settings
import web

data Login is Json { name: Text, password: Text }
data Session is Json { token: Text }

// Starts the server, and waits until it says that it's ready.
pub fn start() -> exec.Child {
  program = settings.program("PROGRAM") else panic("PROGRAM isn't set")
  options = exec.Start {
    output: :pipe,
    error: :inherit,
    overrides: exec.any_environment(),
    settings: [
      exec.EnvVar { name: "MANAGER_NAME", value: "meg" },
      exec.EnvVar { name: "MANAGER_PASSWORD", value: "a long password" },
    ],
  }

  :started(server) = exec.start(program, options) else panic("the server didn't start")
  if Exec.stream(server, :output)?.next() is none { panic("the server didn't start") }
  server
}

pub fn stop(take server: exec.Child) {
  if exec.stop(server, :term, 10s) is not :exited(0) { panic("the server didn't stop cleanly") }
}

pub fn log_in() -> web.Client {
  url = settings.url("URL") else panic("URL isn't set")
  var api = web.Client { site: web.site(url) }
  login = Login { name: "meg", password: "a long password" }
  token = api.post_json<Session>("/login", json.encode(login)).token
  api.auth = web.bearer_from_secret(copy token, url)
  api
}

pub fn put_depot(api: web.Client, code: Str) {
  _ = api.request("/depots/{code}", web.Request { method: "PUT", body: :json(`{"name":"Depot"}`) })
}

pub fn put_road(api: web.Client, from: Str, to: Str, max_trailers: Int, minutes: Int = 1) {
  form = json.object().put("minutes", minutes).put("max_trailers", max_trailers).finish()
  _ = api.request("/roads/{from}/{to}", web.Request { method: "PUT", body: :json(form) })
}

pub fn add_piece(api: web.Client, code: Str, kind: Str, depot: Str) {
  form = json.object().put("code", code).put("kind", kind).put("depot", depot).finish()
  _ = api.post("/equipment", :json(form))
}

pub fn add_pieces(api: web.Client, count: Int, kind: Str, depot: Str) {
  for i in 0..count {
    add_piece(api, "{depot}-{kind.upper_ascii()}-{i}", kind, depot)
  }
}

// Other writes wait behind this one, so it has to be answered within three seconds.
pub fn send_in_time(api: web.Client, method: Str, path: Url, form: Str) -> web.Response {
  sent_at = Clock.monotonic()
  :response(reply) =
    api.send(path, web.Request { method, body: :json(form) }) else panic("the server didn't answer")
  if Clock.monotonic() - sent_at > 3s { panic("the answer took over three seconds") }
  reply
}

pub data Booking { id: Text, status: Text, trailers: List<Text> }
pub Booking is Json

pub fn book(api: web.Client, from: Str, to: Str, departs: Moment, trailers: Int) -> Booking {
  form = json.object().put("customer", "Someone").put("from", from).put("to", to)
  api.post_json<Booking>(
    "/bookings",
    form.put("departs", "{departs}").put("trailers", trailers).finish(),
  )
}
