// Plays generated weeks against the server, and against a plain model of SPEC.md and NOTES.md that
// shares none of its code. Days and minutes are counted from 0, which is the start of March 1.
import json
import random
import server/scenarios { Reply, TestClient }
import ./connections { stall_upload }
import ./samples { march }
import ./scenes { ask, extend, log_in, new_member, resize, resuming, send, with_server }

with scenarios

type ModelStage = offered | uploading | stored

data ModelFile {
  id: Text,
  owner: Text,
  size: Int,
  last_day: Int,
  flood: Text?,
  stage: ModelStage = :offered,
  deadline: Int,  // the minute at which it lapses, unless it's stored
  download_days: List<Int> = [],
}

data Flood { id: Text, bytes: Int, first_day: Int, last_day: Int }

const minutes_per_day = 24 * 60

// Time passes in ticks, which never land on a deadline or on midnight. So the few seconds that
// requests take can't decide anything.
const minutes_per_tick = 25

data Model {
  minute: Int = 9 * 60 + 2,
  capacity: Int = 100,
  files: List<ModelFile> = [],
  floods: List<Flood> = [],
  every_id: List<Text> = [],  // including those of files that have gone
}

fn Model.today(self) -> Int { @minute / minutes_per_day }

// No step reaches further ahead than this.
const horizon = 16

fn date_of(day: Int) -> Text {
  date = march(1).plus_days(day) else panic("it's a near date")
  "{date}"
}

fn Model.guaranteed(self, day: Int) -> Int {
  @files.filter(file => day <= file.last_day).sum(file => file.size)
}

fn Model.reserved(self, day: Int) -> Int {
  @floods.filter(flood => flood.first_day <= day <= flood.last_day).sum(flood => {
    inside = @files.filter(file => file.flood == flood.id and day <= file.last_day)
    max(0, flood.bytes - inside.sum(file => file.size))
  })
}

fn Model.first_unfit_day(self) -> Int? {
  for day in @today()..@today() + horizon {
    if @guaranteed(day) + @reserved(day) > @capacity { return day }
  }

  none
}

fn Model.recent_downloads(self, file: ModelFile) -> Int {
  file.download_days.count(day => day >= @today() - 6)
}

fn Model.queue(self) -> List<ModelFile> {
  @files.filter(file => file.last_day < @today()).sorted_by(file => {
    (F64(@recent_downloads(file)) / F64(file.size), file.last_day, file.flood else "")
  })
}

fn Model.on_disk(self) -> Int {
  @files.filter(file => file.stage != :offered).sum(file => file.size)
}

fn Model.make_room(edit self) {
  while @on_disk() > @capacity {
    next = copy @queue()[0].id
    @files.retain(file => file.id != next)
  }
}

// Returns the id of the offer, if there is one.
fn Model.ask(edit self, member: TestClient, size: Int, days: Int, joins_flood: Bool) -> Text? {
  open = @floods.first_where(each => joins_flood and each.first_day <= @today() <= each.last_day)
  flood: Text? = open?.id
  offer = ask(member, size, days, reservation: flood)

  // Try every lifetime, longest first.
  for last_day in reverse @today()..@today() + days + 1 {
    file = ModelFile { id: "", owner: member.name, size, last_day, flood, deadline: @minute + 60 }
    trial = Model { ..self, files: @files + [file] }
    if trial.first_unfit_day() is not none { continue }

    expect offer.text_at("guaranteed_through") == date_of(last_day)
    if last_day < @today() + days {
      expect offer.text_at("first_unfit_day") == date_of(last_day + 1)
    } else {
      expect not offer.contains("first_unfit_day")
    }

    id = offer.text_at("id")
    @files.push(ModelFile { ..file, id })
    @every_id.push(id)
    return id
  }

  expect offer.status() == 409 and offer.text_at("first_unfit_day") == date_of(@today())
  none
}

fn Model.find_own(self, member: TestClient, id: Str) -> Size? {
  @files.find_where(file => file.id == id and file.owner == member.name)
}

fn Model.is_open(self, flood: Str) -> Bool {
  @floods.any(each => each.id == flood and each.first_day <= @today() <= each.last_day)
}

// The error that an extension gets however much room there is.
fn Model.extension_error(self, member: TestClient, id: Str, named: Text?) -> Text? {
  file = @files[@find_own(member, id) else return "not_found"]
  if file.stage != :stored { return "not_uploaded" }
  flood = try named
  if not @is_open(flood) { return "reservation_not_open" }
  if file.flood is some(own) and own != flood and @is_open(own) { "already_reserved" } else { none }
}

fn Model.extend(edit self, member: TestClient, id: Str, days: Int, named: Text?) {
  reply = extend(member, id, days, reservation: named)
  if @extension_error(member, id, named) is some(error) {
    expect reply.text_at("error") == error
    return
  }

  // Try every date that would gain a day, latest first.
  at = @find_own(member, id) else panic("it's the member's")
  for last_day in reverse max(@files[at].last_day + 1, @today())..@today() + days + 1 {
    var trial = copy self
    trial.files[at] = ModelFile { ..@files[at], last_day, flood: named else @files[at].flood }
    if trial.first_unfit_day() is none {
      self = trial
      break
    }
  }

  file = @files[at]
  if file.last_day < @today() {
    expect reply.status() == 409 and reply.text_at("first_unfit_day") == date_of(@today())
    return
  }

  expect reply.status() == 200
  @expect_shown(file, json.parse(reply.body).root())
  if file.last_day < @today() + days {
    expect reply.text_at("first_unfit_day") == date_of(file.last_day + 1)
  } else {
    expect not reply.contains("first_unfit_day")
  }
}

// The end of an id is random, so files differ.
fn ModelFile.contents(self) -> Text { @id.last_bytes(@size) }

fn restart(edit rng: random.Rng) {
  if rng.below(2) == 0 { scenarios.kill() } else { scenarios.power_loss() }
  scenarios.start([])
}

// A third of the uploads fail partway, and some others have the wrong size.
fn Model.upload(edit self, edit rng: random.Rng, member: TestClient, id: Str) {
  at = @find_own(member, id) else {
    expect send(member, id, "x").status() == 404
    return
  }

  minute = @minute
  edit file = @files[at]
  if rng.below(10) == 0 {
    expect send(member, id, file.contents() + "x").text_at("error") == "wrong_size"
  } else if file.stage == :stored {
    expect send(member, id, "x".repeat(file.size)).text_at("error") == "already_uploaded"
  } else if rng.below(3) == 0 {
    connection = "upload {rng.below(1 << 60)}"
    stall_upload(connection, member, id, file.size)
    if rng.below(4) == 0 { restart(edit rng) }
    scenarios.close(connection)

    if file.stage == :offered { file.deadline = minute + minutes_per_day }
    file.stage = :uploading
  } else {
    expect send(member, id, file.contents()).status() == 200
    file.stage = :stored
  }
}

// Half of the downloads ask for the bytes from one of the first few on.
fn Model.download(edit self, edit rng: random.Rng, member: TestClient, id: Str) {
  path = "/files/{id}/content"
  at = @files.find_where(file => file.id == id and file.stage == :stored) else {
    expect member.get(path).status() == 404
    return
  }

  first: Int? = if rng.below(2) == 0 { rng.below(3) } else { none }
  reply = match first {
    some(byte) => resuming(member, path).with_header("range", "bytes={byte}-").get(path)
    none => member.get(path)
  }

  from = first else 0
  if from >= @files[at].size {
    expect reply.status() == 416
    return
  }

  expect reply.status() == if first is none { 200 } else { 206 }
  expect reply.body == @files[at].contents()[from..]
  if from == 0 { @files[at].download_days.push(@today()) }
}

fn Model.delete(edit self, member: TestClient, id: Str) {
  own = @find_own(member, id)
  expect member.delete("/files/{id}").status() == if own is none { 404 } else { 204 }
  if own is some(at) { _ = @files.remove(at) }
}

fn Model.pass_time(edit self, ticks: Int, is_server_down: Bool) {
  @minute += ticks * minutes_per_tick
  (minute, today) = (@minute, @today())
  @files.retain(
    file => file.stage == :stored or (minute < file.deadline and today <= file.last_day)
  )

  if is_server_down { scenarios.kill() }
  now = Moment.from_ms(scenarios.checkpoint().at)
  scenarios.move_clock(march(1).start_of_day() + 1m * minute - now)
  if is_server_down { scenarios.start([]) }
  scenarios.wait(3s)  // for the job that withdraws offers
}

// Checks the server's answer to a request that would lead to `trial`.
fn is_accepted(reply: Reply, trial: Model) -> Bool {
  unfit = trial.first_unfit_day() else {
    expect reply.status() is 200 | 201
    return true
  }

  expect reply.status() == 409 and reply.text_at("first_unfit_day") == date_of(unfit)
  false
}

fn Model.reserve(edit self, admin: TestClient, bytes: Int, first_day: Int, length: Int) {
  flood = Flood { id: "", bytes, first_day, last_day: first_day + length - 1 }
  body = json.object()
    .put("name", "flood")
    .put("bytes", bytes)
    .put("first_day", date_of(first_day))
    .put("last_day", date_of(flood.last_day))
  reply = admin.post("/reservations", body.finish())
  if is_accepted(reply, Model { ..self, floods: @floods + [flood] }) {
    @floods.push(Flood { ..flood, id: reply.text_at("id") })
  }
}

// Usually an offer that's waiting or a file that's here, but sometimes one that has gone.
fn Model.pick_id(self, edit rng: random.Rng, prefers_offer: Bool = false) -> Text {
  offers = @files.filter(file => file.stage != :stored)
  if rng.below(8) == 0 { return rng.choice(@every_id) else "unknown" }
  rng.choice(if prefers_offer and not offers.is_empty() { offers } else { @files })?.id
    else "unknown"
}

// Usually the file's owner.
fn Model.pick_member(self, edit rng: random.Rng, members: [TestClient], id: Str) -> TestClient {
  owner = members.first_where(member => @find_own(member, id) is not none)
  if owner is some(member) and rng.below(5) > 0 { member } else { members[rng.below(members.size)] }
}

fn Model.take_step(edit self, edit rng: random.Rng, admin: TestClient, members: [TestClient]) {
  anyone = members[rng.below(members.size)]
  match rng.below(34) {
    0..=8 => {
      offer = @ask(anyone, 1 + rng.below(30), 1 + rng.below(7), joins_flood: rng.below(2) == 0)
      if offer is some(id) and rng.below(4) > 0 { @upload(edit rng, anyone, id) }
    }
    9..=11 => {
      id = @pick_id(edit rng, prefers_offer: true)
      @upload(edit rng, @pick_member(edit rng, members, id), id)
    }

    // An hour is between two and three ticks, and a day is just under 58.
    12..=14 => @pass_time(1 + rng.below(3), is_server_down: false)
    15..=18 => @pass_time(30 + rng.below(140), is_server_down: rng.below(8) == 0)
    19..=21 => @download(edit rng, anyone, @pick_id(edit rng))
    22..=23 => @reserve(admin, 20 + rng.below(70), @today() + rng.below(7), 1 + rng.below(5))
    24 => {
      id = @pick_id(edit rng)
      @delete(@pick_member(edit rng, members, id), id)
    }
    25 => if not @floods.is_empty() {
      flood = @floods.remove(rng.below(@floods.size))
      expect admin.delete("/reservations/{flood.id}").status() == 204
    }
    26 => restart(edit rng)
    27..=32 => {
      id = @pick_id(edit rng)
      floods = @floods.filter(flood => @is_open(flood.id) or rng.below(4) == 0)
      named: Text? = if rng.below(2) == 0 { rng.choice(floods)?.id } else { none }
      @extend(@pick_member(edit rng, members, id), id, 1 + rng.below(9), named)
    }
    else => {
      capacity = 60 + rng.below(60)
      if is_accepted(resize(admin, capacity), Model { ..self, capacity }) { @capacity = capacity }
    }
  }

  @make_room()
}

fn Model.expect_shown(self, file: ModelFile, shown: json.Node) {
  status: Str = match file.stage {
    :offered => "offered"
    :uploading => "uploading"
    :stored => if file.last_day < @today() { "lingering" } else { "guaranteed" }
  }

  expect shown.at("id").text() == file.id and shown.at("status").text() == status
  expect shown.at("guaranteed_through").text() == date_of(file.last_day)
  expect shown.at("reservation").opt_text() == file.flood
  expect shown.at("recent_downloads").int() == @recent_downloads(file)
}

// A member is shown all of their own files, and nobody else's.
fn Model.compare_files(self, member: TestClient) {
  listing = json.parse(member.get("/files").body)
  own = @files.filter(file => file.owner == member.name)
  expect listing.at("files").items().count() == own.size
  for i, file in own { @expect_shown(file, listing.at("files").item(i)) }

  (queue, page) = (@queue(), json.parse(member.get("/next-to-go").body))
  expect page.at("queue_length").int() == queue.size
  var shown_count = 0
  for ahead, file in queue {
    if file.owner != member.name { continue }
    place = page.at("yours").item(shown_count)
    headroom = @capacity - @on_disk() + queue[..ahead].sum(each => each.size)
    expect place.at("position").int() == ahead + 1 and place.at("headroom").int() == headroom
    @expect_shown(file, place.at("file"))
    shown_count += 1
  }

  expect page.at("yours").items().count() == shown_count
}

fn Model.compare_forecast(self, member: TestClient) {
  forecast = json.parse(member.get("/forecast?days={horizon}").body)
  expect forecast.at("on_disk").int() == @on_disk()
  for i in 0..horizon {
    day = forecast.at("days").item(i)
    expect day.at("guaranteed").int() == @guaranteed(@today() + i)
    expect day.at("reserved").int() == @reserved(@today() + i)
    expect day.at("free").int() >= 0
  }
}

// A holder's kind, id, name, bytes and last day.
type ModelHolder = (Text, Text?, Text?, Int, Text)

fn Model.holders(self, member: TestClient, day: Int) -> List<ModelHolder> {
  var holders = List<ModelHolder>()
  for flood in @floods {
    inside = @files.filter(file => file.flood == flood.id and day <= file.last_day)
    unused = flood.bytes - inside.sum(file => file.size)
    if flood.first_day <= day <= flood.last_day and unused > 0 {
      holders.push(("reservation", flood.id, "flood", unused, date_of(flood.last_day)))
    }
  }

  for file in @files.filter(file => day <= file.last_day) {
    holders.push(
      if file.owner == member.name {
        ("file", file.id, "{file.owner}.csv", file.size, date_of(file.last_day))
      } else {
        ("file", none, none, file.size, date_of(file.last_day))
      }
    )
  }

  holders
}

// Those with the same rank may come in any order.
fn rank(holder: ModelHolder) -> (Int, Text, Bool, Bool) {
  (kind, id, _, bytes, last_day) = holder
  (-bytes, last_day, kind == "file", id is none)
}

fn Model.compare_holders(self, member: TestClient, day: Int, limit: Int) {
  reply = json.parse(member.get("/holders?day={date_of(day)}&limit={limit}").body)
  var left = @holders(member, day), shown = List<ModelHolder>()
  expected_ranks = left.map(rank).sorted()
  for each in reply.at("holders").items() {
    holder: ModelHolder = (
      each.at("kind").text(),
      each.at("id").opt_text(),
      each.at("name").opt_text(),
      each.at("bytes").int(),
      each.at("last_day").text(),
    )
    expect left.has(holder)
    _ = left.remove(left.find(holder) else panic("it's there"))
    shown.push(holder)
  }

  other_bytes = reply.at("other_bytes").int()
  expect shown.map(rank) == expected_ranks.first_items(limit)
  expect other_bytes == left.sum(holder => holder.3)
  expect shown.sum(holder => holder.3) + other_bytes == @guaranteed(day) + @reserved(day)
}

test "the server does what the model does for four weeks" (seed: u64) {
  set_time_limit(120s)
  with_server(() => {
    (admin, members) = (log_in("boss"), [new_member("ann"), new_member("bob")])
    var model = Model {}, rng = random.new(seed)
    model.pass_time(0, is_server_down: false)
    while model.today() < 27 {
      model.take_step(edit rng, admin, members)
      for member in members { model.compare_files(member) }
      model.compare_forecast(members[0])
      model.compare_holders(members[rng.below(2)], model.today() + rng.below(8), 1 + rng.below(6))
    }
  })
}
