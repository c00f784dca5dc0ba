// Plays generated weeks against the server, and against a plain model of SPEC.md that shares none
// of its code. Days are counted from 0, which is March 1.
import json
import random
import time { Date }
import server/scenarios { Reply, TestClient }
import ./scenes { ask, log_in, new_member, resize, send, with_server }

with scenarios

data ModelFile { id: Text, size: Int, last_day: Int, flood: Text?, download_days: List<Int> = [] }
data Flood { id: Text, bytes: Int, first_day: Int, last_day: Int }

data Model {
  today: Int = 0,
  capacity: Int = 100,
  files: List<ModelFile> = [],
  floods: List<Flood> = [],
}

// No step reaches further ahead than this.
const horizon = 16

fn date_of(day: Int) -> Text {
  date = Date { year: 2027, month: 3, day: 1 }.plus_days(day) else panic("it's a near date")
  "{date}"
}

fn Model.guaranteed(self, day: Int) -> Int {
  @files.filter(file => day <= file.last_day).sum(file => file.size)
}

fn Model.reserved(self, day: Int) -> Int {
  @floods.filter(flood => flood.first_day <= day <= flood.last_day).sum(flood => {
    inside = @files.filter(file => file.flood == flood.id and day <= file.last_day)
    max(0, flood.bytes - inside.sum(file => file.size))
  })
}

fn Model.first_unfit_day(self) -> Int? {
  for day in @today..@today + horizon {
    if @guaranteed(day) + @reserved(day) > @capacity { return day }
  }

  none
}

fn Model.queue(self) -> List<ModelFile> {
  @files.filter(file => file.last_day < @today).sorted_by(file => {
    recent = file.download_days.count(day => day >= @today - 6)
    (F64(recent) / F64(file.size), file.last_day, file.flood else "")
  })
}

fn Model.make_room(edit self) {
  while @files.sum(file => file.size) > @capacity {
    next = copy @queue()[0].id
    @files.retain(file => file.id != next)
  }
}

fn Model.upload(edit self, member: TestClient, size: Int, days: Int, joins_flood: Bool) {
  open = @floods.first_where(each => joins_flood and each.first_day <= @today <= each.last_day)
  flood: Text? = open?.id
  offer = ask(member, size, days, reservation: flood)

  // Try every lifetime, longest first.
  for last_day in reverse @today..@today + days + 1 {
    file = ModelFile { id: "", size, last_day, flood }
    trial = Model { ..self, files: @files + [file] }
    if trial.first_unfit_day() is not none { continue }

    expect offer.text_at("guaranteed_through") == date_of(last_day)
    if last_day < @today + days {
      expect offer.text_at("first_unfit_day") == date_of(last_day + 1)
    } else {
      expect not offer.contains("first_unfit_day")
    }

    id = offer.text_at("id")
    expect send(member, id, "x".repeat(size)).status() == 200
    @files.push(ModelFile { ..file, id })
    return
  }

  expect offer.status() == 409 and offer.text_at("first_unfit_day") == date_of(@today)
}

// Checks the server's answer to a request that would lead to `trial`.
fn is_accepted(reply: Reply, trial: Model) -> Bool {
  unfit = trial.first_unfit_day() else {
    expect reply.status() is 200 | 201
    return true
  }

  expect reply.status() == 409 and reply.text_at("first_unfit_day") == date_of(unfit)
  false
}

fn Model.reserve(edit self, admin: TestClient, bytes: Int, first_day: Int, length: Int) {
  flood = Flood { id: "", bytes, first_day, last_day: first_day + length - 1 }
  body = json.object()
    .put("name", "flood")
    .put("bytes", bytes)
    .put("first_day", date_of(first_day))
    .put("last_day", date_of(flood.last_day))
  reply = admin.post("/reservations", body.finish())
  if is_accepted(reply, Model { ..self, floods: @floods + [flood] }) {
    @floods.push(Flood { ..flood, id: reply.text_at("id") })
  }
}

fn Model.take_step(edit self, edit rng: random.Rng, admin: TestClient, member: TestClient) {
  match rng.below(16) {
    0..=4 => @upload(member, 1 + rng.below(30), 1 + rng.below(7), joins_flood: rng.below(2) == 0)
    5..=7 => {
      days = 1 + rng.below(3)
      scenarios.move_clock(24h * days)
      @today += days
    }
    8..=10 => if not @files.is_empty() {
      edit file = @files[rng.below(@files.size)]
      expect member.get("/files/{file.id}/content").body == "x".repeat(file.size)
      file.download_days.push(@today)
    }
    11..=12 => @reserve(admin, 20 + rng.below(70), @today + rng.below(7), 1 + rng.below(5))
    13 => if not @files.is_empty() {
      file = @files.remove(rng.below(@files.size))
      expect member.delete("/files/{file.id}").status() == 204
    }
    14 => if not @floods.is_empty() {
      flood = @floods.remove(rng.below(@floods.size))
      expect admin.delete("/reservations/{flood.id}").status() == 204
    }
    else => {
      capacity = 60 + rng.below(60)
      if is_accepted(resize(admin, capacity), Model { ..self, capacity }) { @capacity = capacity }
    }
  }

  @make_room()
}

fn Model.compare(self, member: TestClient) {
  files = member.get("/files")
  expect files.int_at("files.size") == @files.size
  for i, file in @files { expect files.text_at("files.{i}.id") == file.id }

  queue = member.get("/next-to-go")
  expect queue.int_at("queue_length") == @queue().size
  for i, file in @queue() { expect queue.text_at("yours.{i}.file.id") == file.id }

  forecast = member.get("/forecast?days={horizon}")
  for i in 0..horizon {
    expect forecast.int_at("days.{i}.guaranteed") == @guaranteed(@today + i)
    expect forecast.int_at("days.{i}.reserved") == @reserved(@today + i)
    expect forecast.int_at("days.{i}.free") >= 0
  }
}

test "the server does what the model does for four weeks" (seed: u64) {
  set_time_limit(120s)
  with_server(() => {
    (admin, member) = (log_in("boss"), new_member("ann"))
    var model = Model {}, rng = random.new(seed)
    while model.today < 27 {
      model.take_step(edit rng, admin, member)
      model.compare(member)
    }
  })
}
