// What the scenes share. A scene is a test that runs the real server on a simulated network, disk
// and clock. Each is in the .tests file of its subject, and makes its moves through a `Seat`.
import json
import server/scenarios { Reply, TestClient, anonymous, as_user, kill, set_disk_fault, start, wait }
import ./burns { Burn, Units }
import ./example { example_satellites, example_tracks }
import ./proposals { Terms }
import ./samples { burn }
import ./units { Hour }

pub fn sign_up(name: Str) -> TestClient {
  as_user(name).with_login(anonymous().post("/join", "name={name}&password={name}+password", :form))
}

// A client, and the path of the game that their requests go to. Having one doesn't get them in.
pub data Seat { client: TestClient, game: Text }

pub fn Seat.seat_for(self, take client: TestClient) -> Seat { Seat { client, game: @game } }

pub fn new_game(title: Str) -> Text {
  "\{\"title\": \"{title}\", \"seconds_per_hour\": 3600, \"tracks\": {samples.two_tracks}}"
}

// The game has no satellites yet.
pub fn create_game(take instructor: TestClient, body: Str = new_game("Week one")) -> Seat {
  Seat { game: "/games/{instructor.post("/games", body).text_at("id")}", client: instructor }
}

// `samples.duel`, in which Ann's "a" and Bo's "b" will collide at hours 48 and 144. Returns the
// seats of Ida, who instructs, Ann and Bo.
pub fn start_duel(class: Str = "class") -> (Seat, Seat, Seat) {
  (instructor, ann, bo) = (sign_up("{class}-ida"), sign_up("{class}-ann"), sign_up("{class}-bo"))
  ida = create_game(instructor, new_game("{class}'s week"))
  expect ida.place("a", ann.name, "polar").status() == 201
  expect ida.place("b", bo.name, "low").status() == 201
  expect ida.start().status() == 200
  (copy ida, ida.seat_for(ann), ida.seat_for(bo))
}

// What Ann proposes in that duel: that they dodge apart at hour 8.
pub fn dodge_apart() -> Terms {
  Terms {
    from: "a",
    to: "b",
    pass_hour: 48,
    offer: burn(8, :ahead, 2),
    ask: burn(8, :behind, 3),
    note: "Split it?",
  }
}

// The example week before its start. Its operators have to have joined.
pub fn set_up_example(take instructor: TestClient, birch_operator: Text = "bob") -> Seat {
  ida = create_game(instructor, "\{\"title\": \"Example\", \"tracks\": {example_tracks}}")
  for it in example_satellites {
    operator: Text? = if it.name == "birch" { birch_operator } else { it.operator }
    placed = ida.place(it.name, operator, it.track, 0, it.offset_m, it.drift, it.fuel)
    expect placed.status() == 201
  }

  ida
}

// Returns the seats of Ida, who instructs, and of Ann, Bob and Cyd, who operate aster, birch and
// cedar.
pub fn start_example_week() -> (Seat, Seat, Seat, Seat) {
  (instructor, ann, bob, cyd) = (sign_up("ida"), sign_up("ann"), sign_up("bob"), sign_up("cyd"))
  ida = set_up_example(instructor)
  expect ida.start().status() == 200
  (copy ida, ida.seat_for(ann), ida.seat_for(bob), ida.seat_for(cyd))
}

pub fn Seat.view(self) -> Reply { @client.get(@game) }

// Reads a path under the game's, such as "report".
pub fn Seat.get(self, path: Str) -> Reply { @client.get("{@game}/{path}") }

pub fn Seat.preview(self, satellite: Str, burn: Burn) -> Reply {
  Burn { hour, direction, fuel } = burn
  @get("satellites/{satellite}/preview?hour={hour}&direction={direction}&fuel={fuel}")
}

// The pass is written as in the route, such as "48/a/b".
pub fn Seat.story(self, pass: Str) -> Reply { @get("passes/{pass}") }

// The moves. Each returns the server's reply, which may be a refusal.

// What isn't given is left out of the request, so that the server uses its defaults.
pub fn Seat.place(
  self,
  name: Str,
  operator: Str?,
  track: Str,
  mark: Int = 0,
  offset_m: Int? = none,
  drift: Int? = none,
  fuel: Int? = none,
) -> Reply {
  var body = json.object().put("name", name).put("track", track).put("mark", mark)
  if operator is some(player) { body = body.put("operator", player) }
  if offset_m is some(meters) { body = body.put("offset_m", meters) }
  if drift is some(meters) { body = body.put("drift_m_per_hour", meters) }
  if fuel is some(units) { body = body.put("fuel", units) }
  @client.post("{@game}/satellites", body.finish())
}

pub fn Seat.remove(self, satellite: Str) -> Reply {
  @client.delete("{@game}/satellites/{satellite}")
}

pub fn Seat.start(self) -> Reply { @client.post("{@game}/start", "") }

pub fn Seat.try_skip(self, to_hour: Int) -> Reply {
  @client.post("{@game}/skip", json.object().put("to_hour", to_hour).finish())
}

// Most scenes skip only to let time pass, and so need it to work.
pub fn Seat.skip(self, to_hour: Int) { expect @try_skip(to_hour).status() == 200 }

// The fields are spelled out here, so that renaming one in the program fails a test.
fn burn_body(burn: Burn) -> json.Writer {
  json.object().put("hour", burn.hour).put("direction", burn.direction.name).put("fuel", burn.fuel)
}

pub fn Seat.schedule(self, satellite: Str, burn: Burn, shared: Bool) -> Reply {
  body = burn_body(burn).put("shared", shared)
  @client.post("{@game}/satellites/{satellite}/burns", body.finish())
}

pub fn Seat.share(self, satellite: Str, burn_id: Str) -> Reply {
  @client.post("{@game}/satellites/{satellite}/burns/{burn_id}/share", "")
}

pub fn Seat.cancel(self, satellite: Str, burn_id: Str) -> Reply {
  @client.delete("{@game}/satellites/{satellite}/burns/{burn_id}")
}

pub fn Seat.propose(self, terms: Terms) -> Reply {
  var body =
    json.object().put("from", terms.from).put("to", terms.to).put("pass_hour", terms.pass_hour)
  if terms.offer is some(offer) { body = body.object("offer", burn_body(offer)) }
  if terms.ask is some(ask) { body = body.object("ask", burn_body(ask)) }
  if terms.note != "" { body = body.put("note", terms.note) }
  @client.post("{@game}/proposals", body.finish())
}

pub type Answer = accept | decline | withdraw

pub fn Seat.answer(self, proposal_id: Str, answer: Answer) -> Reply {
  @client.post("{@game}/proposals/{proposal_id}/{answer}", "")
}

// Steps that several subjects take.

// In the example week, Ann proposes that aster burn behind and birch ahead, and Bob accepts at hour
// 1.
pub fn agree_to_dodge(ida: Seat, ann: Seat, bob: Seat, hour: Hour, fuel: Units) {
  (offer, ask) = (burn(hour, :behind, fuel), burn(hour, :ahead, fuel))
  id = ann.propose(Terms { from: "aster", to: "birch", pass_hour: 30, offer, ask }).text_at("id")
  ida.skip(1)
  expect bob.answer(id, :accept).status() == 204
}

pub type Outage = server_down | disk_full

// Lets that much time pass while the clock's job can't save anything.
pub fn hold_up_clock(outage: Outage, time: Duration) {
  match outage {
    :server_down => {
      kill()
      wait(time)
      start([])
    }
    :disk_full => {
      set_disk_fault(:full)
      wait(time)
      set_disk_fault(:ok)
    }
  }
}

// Reading replies.

// A refusal's status and code, such as "409 not_started".
pub fn refusal_in(reply: Reply) -> Text { "{reply.status()} {reply.text_at("error")}" }

pub fn has_field(reply: Reply, name: Str) -> Bool { reply.body.contains("\"{name}\":") }

// One field of each item in a list, as JSON.
pub fn column(reply: Reply, list: Str, field: Str) -> Text {
  List.filled_by(reply.int_at("{list}.size"), at => reply.json_at("{list}.{at}.{field}")).join(" ")
}

// The position of a pass in a list of warnings or results.
pub fn find_pass(reply: Reply, list: Str, hour: Int) -> Int {
  for at in 0..reply.int_at("{list}.size") {
    if reply.int_at("{list}.{at}.hour") == hour { return at }
  }

  panic("the pass is listed")
}

// A result's miss, its misses had each burned alone, and its verdict.
pub fn summary_at(reply: Reply, path: Str) -> Text {
  "{reply.int_at("{path}.miss_m")} {reply.json_at("{path}.alone_miss_m")} {reply.text_at("{path}.verdict")}"
}
