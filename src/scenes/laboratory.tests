// What the scenes in this folder share. A scene runs the real server on a simulated network, disk
// and clock, and begins on 2027-03-01.
import json
import server/scenarios { Reply, TestClient, anonymous, as_user }
import ../model

// ## Replies

pub fn id_of(reply: Reply) -> Text { reply.text_at("id") }

pub fn days_of(certificate: Reply) -> Int { certificate.int_at("recommendation.interval_days") }

pub fn conflict_of(reply: Reply) -> Text {
  expect reply.status() == 409
  reply.text_at("error")
}

// One field from each item of a list.
pub fn column(list: Reply, field: Str) -> List<Text> {
  List.filled_by(list.int_at("items.size"), i => list.json_at("items.{i}.{field}").trim_chars("\""))
}

// Follows a list to its end. `path` has a query already.
pub fn all_pages(client: TestClient, path: Str) -> List<Reply> {
  var pages = List<Reply>(), cursor = ""
  loop {
    page = client.get("{path}&cursor={cursor}")
    pages.push(page)
    if page.json_at("next") == "null" { return pages }
    cursor = page.text_at("next")
  }
}

// Reads the tools one at a time, and expects no page to be empty.
pub fn serials(client: TestClient, query: Str) -> List<Text> {
  all_pages(client, "/tools?{query}&limit=1").map(page => page.text_at("items.0.serial"))
}

// ## Accounts

pub fn log_in(name: Str) -> TestClient {
  as_user(name)
    .with_login(anonymous().post("/login", "name={name}&password={name}+password", :form))
}

// Has the manager add an account, and returns its id.
pub fn add_account(boss: TestClient, name: Str, role: Str) -> Text {
  body = json.object().put("name", name).put("password", "{name} password").put("role", role)
  boss.post("/accounts", body.finish()).text_at("id")
}

pub fn first_account(boss: TestClient) -> Text { boss.get("/accounts").text_at("items.0.id") }

pub fn set_password(by: TestClient, id: Str, password: Str) -> Int {
  by.put("/accounts/{id}/password", json.object().put("password", password).finish()).status()
}

// ## Models

// A model as it's posted, and the uncertainty with which its tools are measured.
pub data Kind { posted: model.Model, uncertainty: Int }

pub fn Kind.new(
  name: Str,
  tolerances: [(Str, Int)],
  max_interval_days: Int,
  uncertainty: Int,
  unit: Str = "um",
) -> Kind {
  points = tolerances.map(((point, tolerance)) => model.TestPoint { name: point, tolerance })
  Kind {
    posted: model.Model { name, unit, points, interval_days: 365, max_interval_days },
    uncertainty,
  }
}

// It passes up to 95 at its first point.
pub fn micrometer(name: Str = "Micrometer", unit: Str = "um") -> Kind {
  Kind(name, [("5 mm", 100), ("25 mm", 200)], max_interval_days: 1000, uncertainty: 5, unit: unit)
}

// It has one point, and passes up to 90.
pub fn gauge(name: Str = "Gauge") -> Kind {
  Kind(name, [("zero", 100)], max_interval_days: 1095, uncertainty: 10)
}

// ## A laboratory

// A laboratory with a technician, and the customer, standard and model that it's working with.
pub data Lab {
  tess: TestClient,
  owner: TestClient,
  customer: Text,
  standard: Text,
  model: Text,
  kind: Kind,
}

fn add_standard(by: TestClient, name: Str) -> Text {
  by.post("/standards", json.object().put("name", name).finish()).text_at("id")
}

fn add_model(by: TestClient, kind: Kind) -> Text {
  by.post("/models", json.encode(kind.posted)).text_at("id")
}

// It starts out working with micrometers.
pub fn open_lab(customer_name: Str = "acme") -> Lab {
  boss = log_in("boss")
  _ = add_account(boss, "tess-{customer_name}", "technician")
  customer = add_account(boss, customer_name, "customer")
  tess = log_in("tess-{customer_name}")

  // The access test knows a customer's data by their name in it, and a history only has the unit.
  kind = micrometer("Micrometer {customer_name}", "um of {customer_name}")
  Lab {
    tess,
    owner: log_in(customer_name),
    customer,
    standard: add_standard(tess, "Blocks {customer_name}"),
    model: add_model(tess, kind),
    kind,
  }
}

// The same laboratory, working with a new model.
pub fn Lab.with_model(self, kind: Kind) -> Lab {
  Lab { ..self, model: add_model(@tess, kind), kind }
}

// The same laboratory, working with a new standard.
pub fn Lab.with_standard(self, name: Str) -> Lab {
  Lab { ..self, standard: add_standard(@tess, name) }
}

// A second customer of the same laboratory, with the same model and standard.
pub fn Lab.for_customer(self, name: Str) -> Lab {
  customer = add_account(log_in("boss"), name, "customer")
  Lab { ..self, customer, owner: log_in(name) }
}

pub fn Lab.register(self, serial: Str, interval_days: Int? = none) -> Reply {
  body = json.object().put("customer", @customer).put("model", @model).put("serial", serial)
  @tess.post("/tools", body.put("interval_days", interval_days).finish())
}

// Registers a tool, and returns its path.
pub fn Lab.add_tool(self, serial: Str) -> Text { "/tools/{@register(serial).text_at("id")}" }

// Registers a gauge of a new model, so that it has no other tool to borrow from. Returns the
// laboratory with that model, and the tool's path.
pub fn Lab.add_gauge(self, model_name: Str = "Gauge") -> (Lab, Text) {
  lab = @with_model(gauge(model_name))
  tool = lab.add_tool("1")
  (lab, tool)
}

// ## Posting

data PostedReading is json.Json { point: Text, as_found: Int, as_left: Int, uncertainty: Int }

data PostedCalibration is json.Json {
  date: Text,
  standard: Text,
  adjusted_between: Bool?,  // None leaves it out.
  readings: List<PostedReading>,
}

// `errors` is how the tool was found and left at its first points, and it's exact at any others.
// The readings are sent in reverse, since their order mustn't matter.
pub fn Lab.calibration_body(
  self,
  date: Str,
  errors: [(Int, Int)],
  adjusted_between: Bool? = none,
) -> Text {
  points = @kind.posted.points
  readings = List.filled_by(points.size, at => {
    (as_found, as_left) = errors.get(at) else (0, 0)
    PostedReading { point: points[at].name, as_found, as_left, uncertainty: @kind.uncertainty }
  })

  json.encode(PostedCalibration {
    date,
    standard: @standard,
    adjusted_between,
    readings: readings.reversed(),
  })
}

// The tool is off by these amounts at its first point.
pub fn Lab.calibrate(
  self,
  tool: Str,
  date: Str,
  as_found: Int,
  as_left: Int,
  adjusted_between: Bool? = none,
) -> Reply {
  body = @calibration_body(date, [(as_found, as_left)], adjusted_between)
  @tess.post("{tool}/calibrations", body)
}

data PostedWithdrawal is json.Json { calibration: Text, reason: Text, no_visit: Bool? }

pub fn Lab.withdraw(self, tool: Str, calibration: Str, no_visit: Bool? = none) -> Reply {
  posted = PostedWithdrawal { calibration, reason: "a typing mistake", no_visit }
  @tess.post("{tool}/withdrawals", json.encode(posted))
}

pub fn Lab.withdraw_latest(self, tool: Str, no_visit: Bool? = none) {
  latest = @tess.get("{tool}/calibrations").text_at("items.0.id")
  expect @withdraw(tool, latest, no_visit).status() == 201
}

pub fn Lab.recall_body(self, from: Str = "2025-01-01", through: Str = "2025-03-31") -> Text {
  json.object()
    .put("standard", @standard)
    .put("from", from)
    .put("through", through)
    .put("reason", "it was dropped")
    .finish()
}

pub fn lift(by: TestClient, recall: Reply, reason: Str = "it was fine") -> Reply {
  by.post("/recalls/{recall.text_at("id")}/lift", json.object().put("reason", reason).finish())
}

pub fn extend(by: TestClient, tool: Str, days: Int, reason: Str = "a job is running") -> Reply {
  by.post("{tool}/extension", json.object().put("days", days).put("reason", reason).finish())
}

// ## What an owner sees

// One field from each visit in the tool's history at its first point.
pub fn Lab.history(self, tool: Str, field: Str) -> List<Text> {
  reply = @owner.get("{tool}/drift")
  List.filled_by(
    reply.int_at("points.0.visits.size"),
    i => reply.json_at("points.0.visits.{i}.{field}"),
  )
}

// The status and the due date that its owner sees, which are the same alone and in the list.
pub fn Lab.fitness(self, tool: Str) -> Text {
  shown = @owner.get(tool)
  expect @owner.get("/tools").contains(shown.body)
  "{shown.text_at("status")} {shown.json_at("due").trim_chars("\"")}"
}
