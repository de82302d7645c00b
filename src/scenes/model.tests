// Takes generated steps on both the server and a plain list of puzzles, and compares every list and
// refusal. The model is written from SPEC.md, NOTES.md and README.md, and shares none of the
// server's code.
import json
import time
import server/scenarios { Reply, TestClient, day, move_clock, power_loss, start }
import ../puzzle { Puzzle }
import ../samples
import ./helpers {
  items_in, logged_in, new_editor, notes_on, outcome, post_note, post_swap, put_date,
  put_min_letters, put_puzzle, sign_up, submit_grid, with_server,
}

// Eve is the editor.
type Person = ann | bo | eve

// The answers leave out those of three letters, which are never long here.
table Sample | rows: Str                    | answers: Str {
  seven      | "SEVEN"                      | "SEVEN"
  down       | "E I G H T E E N"            | "EIGHTEEN"
  both       | "EIGHTEEN L######I ELEPHANT" | "EIGHTEEN ELEPHANT"
  echo       | "SEVEN A###I SEVEN"          | "SEVEN SEVEN"
}

// In days from today.
table When   | days: Int {
  yesterday  | -1
  today      | 0
  tomorrow   | 1
  ninety     | 90
  ninety_one | 91
  far        | 182
}

type Pick = Int where 0 <= it <= 5  // which of the puzzles
type Letters = Int where 5 <= it <= 9

// The version that an editor names, counted from the puzzle's own.
table Named | offset: Int {
  current   | 0
  next      | 1
}

type Step =
  | submit(Person, Sample)
  | withdraw(Person, Pick)
  | revise(Person, Pick, Sample)
  | accept(Pick, Named)
  | send_back(Pick, Named)
  | reject(Pick, Named)
  | schedule(Pick, When)
  | unschedule(Pick)
  | swap(Pick, Pick)
  | set_long(Letters)
  | next_day
  | next_season
  | lose_power

type Steps = List<Step> where it.size <= 12

// Days count from the scene's first.
data Sent {
  id: Text,
  by: Person,
  sample: Sample,
  stage: Text = "submitted",
  version: Int = 1,
  notes: List<Text> = [],
  day: Int? = none,
}

data Desk { puzzles: List<Sent> = [], long: Int = 8, today: Int = 0 }

fn date_on(number: Int) -> Text {
  "{time.date(Moment.from_seconds(1_803_859_200) + day * number)}"  // from 2027-03-01
}

fn Sent.status(self) -> Str {
  if @day is not none { "scheduled" } else { @stage }
}

// Each as "answer id title date", sorted.
fn Desk.clashes(self, sent: Sent, on: Int) -> List<Text> {
  var found = List<Text>()
  for answer in sent.sample.answers.words() {
    for other in @puzzles {
      is_same = other.id == sent.id
      its_day = if is_same { on } else { other.day else continue }
      times = other.sample.answers.words().filter(each => each == answer).size
      if answer.size >= @long
          and times > (if is_same { 1 } else { 0 })
          and (its_day - on).abs() <= 90 {
        found.push_unique("{answer} {other.id} {other.sample.name} {date_on(its_day)}")
      }
    }
  }

  found.sorted()
}

fn clashes_in(reply: Reply) -> List<Text> {
  items_in(reply, "clashes", ["answer", "puzzle", "title", "date"]).sorted()
}

fn Desk.set_day(edit self, at: Int, wanted: Int?, reply: Reply) {
  sent = copy @puzzles[at]
  clashes = if wanted is some(on) { @clashes(sent, on) } else { [] }
  expected = if wanted == sent.day {
    "204"
  } else if sent.stage != "accepted" {
    "409 not_accepted"
  } else if sent.day is some(ran) and ran <= @today {
    "409 already_run"
  } else if wanted is some(on) and on < @today {
    "409 date_passed"
  } else if not clashes.is_empty() {
    "409 clash"
  } else {
    "204"
  }

  expect outcome(reply) == expected
  if expected == "204" { @puzzles[at].day = wanted }
  if expected == "409 clash" {
    expect reply.text_at("puzzle") == sent.id and clashes_in(reply) == clashes
  }
}

fn Desk.swap_days(edit self, at: Int, other_at: Int, reply: Reply) {
  if at == other_at {
    expect reply.status() == 400
    return
  }

  pair = [copy @puzzles[at], copy @puzzles[other_at]]
  var proposed = copy self
  proposed.puzzles[at].day = pair[1].day
  proposed.puzzles[other_at].day = pair[0].day
  faults = [at, other_at].filter_map(i => {
    sent = proposed.puzzles[i]
    clashes = proposed.clashes(sent, try sent.day)
    if clashes.is_empty() { none } else { (sent.id, clashes) }
  })

  expected = if pair.any(sent => sent.stage != "accepted") {
    "409 not_accepted"
  } else if pair.all(sent => sent.day is none) {
    "409 not_scheduled"
  } else if pair[0].day == pair[1].day {
    "204"
  } else if pair.any(sent => sent.day is some(on) and on <= @today) {
    "409 already_run"
  } else if not faults.is_empty() {
    "409 clash"
  } else {
    "204"
  }

  expect outcome(reply) == expected
  if expected == "204" { self = proposed }
  if expected == "409 clash" {
    expect (reply.text_at("puzzle"), clashes_in(reply)) == faults[0]
  }
}

fn Desk.set_long(edit self, letters: Int, reply: Reply) {
  proposed = Desk { ..self, long: letters }
  faults = @puzzles.filter_map(sent => {
    on = try sent.day
    clashes = proposed.clashes(sent, on)
    if on > @today and not clashes.is_empty() { (sent.id, clashes) } else { none }
  })

  if faults.is_empty() {
    expect reply.status() == 204
    @long = letters
  } else {
    expect faults.has((reply.text_at("puzzle"), clashes_in(reply)))
  }
}

fn Sent.revise(edit self, by: Person, client: TestClient, sample: Sample) {
  grid = samples.with_grid(sample.rows.words().map(row => Text(row)))
  reply = put_puzzle(client, @id, Puzzle { ..grid, title: sample.name })
  if by != @by {
    expect reply.status() == if by is :eve { 403 } else { 404 }
  } else if @stage is "accepted" | "rejected" {
    expect outcome(reply) == "409 already_{@stage}"
  } else {
    @sample = sample
    @stage = "submitted"
    @version += 1
    expect reply.int_at("version") == @version
  }
}

// `verb` is "accept", "return" or "reject".
fn Desk.decide(edit self, eve: TestClient, verb: Str, pick: Pick, named: Named) {
  edit sent = @puzzles[pick % @puzzles.size]
  expected = match (verb, sent.status()) {
    (_, "rejected") => "409 already_rejected"
    ("reject", "accepted" | "scheduled") => "409 already_accepted"
    ("return", "scheduled") => if sent.day is some(on) and on <= @today {
      "409 already_run"
    } else {
      "409 scheduled"
    }
    else => if named is :current { "204" } else { "409 wrong_version" }
  }

  (path, text) = ("{verb}?version={sent.version + named.offset}", "Note {sent.notes.size}")
  expect outcome(post_note(eve, sent.id, path, text)) == expected
  if expected != "204" { return }
  sent.stage = "{verb}ed"
  if verb != "accept" { sent.notes.push("{verb}ed {sent.version} eve {text}") }
}

fn Desk.take_step(edit self, edit clients: List<TestClient>, step: Step) {
  eve = copy clients[Int(Person.eve)]
  match step {
    :submit(by, sample) => {
      reply = submit_grid(clients[Int(by)], sample.name, sample.rows.words().map(row => Text(row)))
      @puzzles.push(Sent { id: reply.text_at("id"), by, sample })
    }
    :withdraw(by, pick) => {
      sent = copy @puzzles[pick % @puzzles.size]
      expected = if sent.by != by {
        if by is :eve { 403 } else { 404 }
      } else if sent.stage == "accepted" {
        409
      } else {
        204
      }

      expect clients[Int(by)].delete("/puzzles/{sent.id}").status() == expected
      if expected == 204 { @puzzles.retain(other => other.id != sent.id) }
    }
    :revise(by, pick, sample) => @puzzles[pick % @puzzles.size].revise(by, clients[Int(by)], sample)
    :accept(pick, named) => @decide(eve, "accept", pick, named)
    :send_back(pick, named) => @decide(eve, "return", pick, named)
    :reject(pick, named) => @decide(eve, "reject", pick, named)
    :schedule(pick, when) => {
      (at, on) = (pick % @puzzles.size, @today + when.days)
      @set_day(at, on, put_date(eve, @puzzles[at].id, date_on(on)))
    }
    :unschedule(pick) => {
      at = pick % @puzzles.size
      @set_day(at, none, eve.delete("/puzzles/{@puzzles[at].id}/date"))
    }
    :swap(pick, other_pick) => {
      (at, other_at) = (pick % @puzzles.size, other_pick % @puzzles.size)
      @swap_days(at, other_at, post_swap(eve, @puzzles[at].id, @puzzles[other_at].id))
    }
    :set_long(letters) => @set_long(letters, put_min_letters(eve, letters))
    :next_day | :next_season => {
      days = if step is :next_day { 1 } else { 90 }
      move_clock(day * days)
      @today += days
      clients = Person.all.map(person => logged_in(person.name))  // since tokens run out
    }
    :lose_power => {
      power_loss()
      start([])
    }
  }
}

// Reads the list two at a time, and expects just these puzzles, in this order.
fn expect_list(client: TestClient, path: Str, expected: [Sent], first_cursor: Str = "") {
  var cursor = Text(first_cursor), shown = List<Text>()
  loop {
    page = client.get("{path}limit=2&cursor={cursor}")
    shown.append(items_in(page, "puzzles", ["id", "byline", "title", "version", "status", "date"]))
    if page.json_at("next") == "null" { break }
    cursor = page.text_at("next")
  }

  expect shown == expected.map(sent => {
    date = if sent.day is some(on) { date_on(on) } else { "(none)" }
    "{sent.id} {sent.by.name} {sent.sample.name} {sent.version} {sent.status()} {date}"
  })
}

fn Desk.seen_by(self, person: Person) -> List<Sent> {
  @puzzles.filter(sent => person is :eve or sent.by == person)
}

fn Desk.schedule(self, person: Person, first_day: Int) -> List<Sent> {
  @seen_by(person)
    .filter(sent => sent.day is some(on) and on >= first_day)
    .sorted_by(sent => sent.day else 0)
}

fn Desk.expect_lists(self, person: Person, client: TestClient) {
  seen = @seen_by(person)
  expect_list(client, "/puzzles?", seen)
  for status in ["submitted", "returned", "rejected", "accepted", "scheduled"] {
    expect_list(client, "/puzzles?status={status}&", seen.filter(sent => sent.status() == status))
  }

  expect_list(client, "/schedule?from={date_on(0)}&", @schedule(person, 0))
  expect_list(client, "/schedule?", @schedule(person, @today))
}

// Follows a first page of one puzzle, which was read from the `earlier` desk. The reader gets the
// rest of that schedule, unless a date that they may see has changed.
fn Desk.expect_rest(self, earlier: Desk, person: Person, client: TestClient, page: Reply) {
  begun = earlier.schedule(person, earlier.today)
  if begun.size <= 1 { return }
  cursor = page.text_at("next")
  if @schedule(person, earlier.today) == begun {
    expect_list(client, "/schedule?", begun[1..], cursor)
  } else {
    expect outcome(client.get("/schedule?cursor={cursor}")) == "409 schedule_changed"
  }
}

// Every run begins with these, so that a few more steps can reach a clash.
const opening: List<Step> = [
  :submit(:ann, :down),
  :submit(:bo, :both),
  :submit(:bo, :seven),
  :submit(:ann, :seven),
  :submit(:ann, :echo),
  :accept(0, :current),
  :accept(1, :current),
  :accept(2, :current),
  :accept(3, :current),
  :schedule(0, :tomorrow),
  :schedule(2, :today),
  :schedule(3, :ninety),
  :send_back(4, :current),
]

fn expect_agreement(steps: [Step]) {
  with_server(() => {
    var clients: List<TestClient> = [sign_up("ann"), sign_up("bo"), new_editor("eve")]
    var desk = Desk {}
    for step in opening { desk.take_step(edit clients, step) }
    for step in steps {
      (earlier, pages) = (copy desk, clients.map(client => client.get("/schedule?limit=1")))
      desk.take_step(edit clients, step)
      for at, person in Person.all {
        desk.expect_lists(person, clients[at])
        desk.expect_rest(earlier, person, clients[at], pages[at])
      }
    }

    for sent in desk.puzzles {
      expect notes_on(clients[Int(sent.by)], sent.id) == sent.notes
    }
  })
}

test "the server agrees with a plain list of puzzles" (steps: Steps) with scenarios {
  set_time_limit(2m)
  expect_agreement(steps)
}

// Generated steps seldom reach a swap that clashes.
test "the server agrees with the plain list on every swap, once five letters count as long"
    with scenarios {
  expect_agreement([
    :schedule(3, :far),
    :set_long(5),
    :accept(4, :current),
    :swap(each(0..5), each(0..5)),
  ])
}
