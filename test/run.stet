// A check of the built server, for what a simulation can't show: real sockets and files, and the
// longest history of the largest model.
//
// It runs in an empty folder, with the program's path in PROGRAM, a free port in PORT, and its
// address in URL.
import exec
import json { Json }
import settings
import time { Date }
import unix
import web

data Login is Json { name: Text, password: Text }
data Session is Json { token: Text }
data Made is Json { id: Text }

data Point is Json { name: Text, tolerance: Int }
data Reading is Json { point: Text, as_found: Int, as_left: Int, uncertainty: Int }

data Calibration is Json {
  date: Date,
  standard: Text,
  readings: List<Reading>,
  adjusted_between: Bool = false,
}

data Listing is Json { items: List<Made> }
data WrongPeriod is Json { possibly_from: Date }
data Certificate is Json { revised_wrong_period: WrongPeriod? }
data Certificates is Json { items: List<Certificate> }
data Entry is Json { total_drift: Int, recalled: Bool }
data PointHistory is Json { visits: List<Entry> }
data Shown is Json { interval_days: Int }
data History is Json { points: List<PointHistory> }

const password = "a long password"
const most_points = 50
const most_calibrations = 1000
const most_units = 1_000_000_000

fn point_name(at: Int) -> Text { at.zero_pad(120) }

// Returns the id of a tool of the largest model. Its customer and model are new, and have this
// name.
fn add_tool(api: web.Client, name: Str) -> Text {
  account = json.object().put("name", name).put("password", password).put("role", "customer")
  customer = api.post_json<Made>("/accounts", account.finish()).id
  points = List.filled_by(most_points, at => Point { name: point_name(at), tolerance: most_units })
  model = json.object()
    .put("name", name)
    .put("unit", "nm")
    .put("points", points)
    .put("interval_days", 36_500)
    .put("max_interval_days", 36_500)
  model_id = api.post_json<Made>("/models", model.finish()).id
  tool = json.object().put("customer", customer).put("model", model_id).put("serial", "1")
  api.post_json<Made>("/tools", tool.finish()).id
}

// Every point wears from one end of its range to the other in a day.
fn calibration(standard: Str, day: Int) -> Calibration {
  Calibration {
    date: Date.of(2000, 1, 1)?.plus_days(day) else panic("that's a date"),
    standard,
    readings: List.filled_by(most_points, at => {
      Reading { point: point_name(at), as_found: most_units, as_left: -most_units, uncertainty: 0 }
    }),
  }
}

fn recall_from(api: web.Client, standard: Str, day: Int) {
  recall = json.object()
    .put("standard", standard)
    .put("from", calibration(standard, day).date)
    .put("through", "9999-12-31")
    .put("reason", "x".repeat(1000))
  _ = api.post_json<Made>("/recalls", recall.finish())
}

// The tool passes a whole history of checks, which extending and showing it look through.
fn extend_longest(api: web.Client, tool: Str) {
  standard = api.post_json<Made>("/standards", `{"name":"Rings"}`).id
  for day in 0..most_calibrations {
    // None has a span, so it keeps its 36,500 days.
    var passed = Calibration { ..calibration(standard, day), adjusted_between: true }
    for edit it in passed.readings { it.as_found = 0 }
    _ = api.post_json<Made>("/tools/{tool}/calibrations", json.encode(passed))
  }

  extension = json.object().put("days", 60).put("reason", "x".repeat(1000)).finish()
  if api.post_json<Shown>("/tools/{tool}/extension", extension).interval_days != 36_560 {
    panic("the longest interval isn't extended")
  }
}

// The tool fails a whole history of checks, and all but the first are then recalled. So each
// certificate has to look back to that one.
fn revise_longest(api: web.Client, tool: Str) {
  standard = api.post_json<Made>("/standards", `{"name":"Pins"}`).id
  for day in 0..most_calibrations {
    var failed = calibration(standard, day)
    for edit it in failed.readings { it.uncertainty = 1 }
    _ = api.post_json<Made>("/tools/{tool}/calibrations", json.encode(failed))
  }

  recall_from(api, standard, 1)
  latest = api.get_json<Certificates>("/tools/{tool}/calibrations?limit=200").items[0]
  if latest.revised_wrong_period?.possibly_from != calibration(standard, 0).date {
    panic("the wrong period isn't revised")
  }
}

// Starts the server, and waits until it says that it's ready.
fn start() -> exec.Child {
  program = settings.program("PROGRAM") else panic("PROGRAM isn't set")
  options = exec.Start {
    output: :pipe,
    error: :inherit,
    overrides: exec.any_environment(),
    settings: [
      exec.EnvVar { name: "MANAGER_NAME", value: "boss" },
      exec.EnvVar { name: "MANAGER_PASSWORD", value: password },
    ],
  }

  :started(server) = exec.start(program, options) else panic("the server didn't start")
  if Exec.stream(server, :output)?.next() is none { panic("the server didn't start") }
  server
}

fn main() {
  url = settings.url("URL") else panic("URL isn't set")
  var api = web.Client { site: web.site(url) }, server = start()
  token = api.post_json<Session>("/login", json.encode(Login { name: "boss", password })).token
  api.auth = web.bearer_from_secret(copy token, url)
  standard = api.post_json<Made>("/standards", `{"name":"Blocks"}`).id
  tool = add_tool(api, "acme")
  for day in 0..most_calibrations {
    // Each post from here on has to look further back for a sound calibration.
    if day == most_calibrations / 2 { recall_from(api, standard, day) }
    _ = api.post_json<Made>("/tools/{tool}/calibrations", json.encode(calibration(standard, day)))
  }

  extended = add_tool(api, "bolt")
  extend_longest(api, extended)

  // They're really on the disk.
  _ = exec.stop(server, :kill, 0s)
  server = start()
  if api.get_json<Shown>("/tools/{extended}").interval_days != 36_560 {
    panic("the extension is lost")
  }

  history = api.get_json<History>("/tools/{tool}/drift")
  total = history.points[most_points - 1].visits[most_calibrations - 1].total_drift
  if total != (most_calibrations - 1) * 2 * most_units { panic("the history is wrong") }
  if history.points[0].visits.count(it => it.recalled) != most_calibrations / 2 {
    panic("the wrong calibrations are recalled")
  }

  if api.get_json<Listing>("/tools?status=recalled").items.size != 1 {
    panic("the tool isn't recalled")
  }

  if api.get_json<Listing>("/tools/{tool}/calibrations?limit=200").items.is_empty() {
    panic("the certificates are lost")
  }

  if not api.get_json<Listing>("/shifts").items.is_empty() { panic("one tool made a shift") }

  one_more = json.encode(calibration(standard, most_calibrations))
  request = web.Request { method: "POST", body: :json(one_more) }
  if api.send("/tools/{tool}/calibrations", request).status() != 409 {
    panic("a full history took another calibration")
  }

  revise_longest(api, add_tool(api, "cogs"))

  // On Windows, :term is a kill.
  stopped = exec.stop(server, :term, 10s)
  if stopped is not :exited(0) and Process.system() is not :windows {
    panic("the server didn't stop cleanly")
  }
}
