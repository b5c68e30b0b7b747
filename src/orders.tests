// The store takes changes one at a time, so a race is just some order of its calls. A scene takes
// too long to try more than a few, so these call the mutations directly. races.tests has the
// scenes.
import calls { Edit, Seen }
import system { FakeDisk }
import tasks
import server/backend { Tx }
import server/http
import server/members { Member }
import server/rules
import server/saved_state
import ../share/layouts { Sheet }
import ../share/lengths { Extent }
import ../share/samples { parts_at, rect }
import ../share/statuses { Status }
import ./helpers { Sketch }
import ./passing
import ./plans { Version }
import ./roles { Role }
import ./sign_off
import ./state { database, State }

with Fs, Disk, FileInfo, FileControl = FakeDisk.new()

// Ann draws the plan.
table Person | role: Role {
  ann        | :student
  bo         | :student
  cy         | :student
  iva        | :instructor
  jo         | :instructor
}

type Decision = submit | withdraw | check | send_back | sign | hand_out | delete

// A decision has the revision that was on its maker's screen.
type Call =
  | decide(Decision, revision: Int)
  | pass(taker: Person, revision: Int)
  | resize(Extent)
  | regrain
  | retitle
  | restock

fn perform(edit db: State, edit tx: Tx, id: Text, call: Call) {
  if call is :restock { return restock(edit db, tx) }
  if call is :pass(taker, seen) {
    return pass(edit db, tx, Version { id, revision: seen }, taker)
  }

  :decide(decision, revision) = call else return save(edit db, edit tx, id, call)
  seen = Seen.of(Version { id, revision })
  match decision {
    :submit => sign_off.submit(edit db, edit tx, seen)
    :withdraw => sign_off.withdraw(edit db, edit tx, seen)
    :check => sign_off.check(edit db, edit tx, seen)
    :send_back => sign_off.send_back(edit db, edit tx, seen, "No.")
    :sign => sign_off.sign(edit db, edit tx, seen)
    :hand_out => sign_off.hand_out(edit db, edit tx, seen)
    :delete => plans.delete(edit db, edit tx, seen)
  }
}

fn save(edit db: State, edit tx: Tx, id: Text, call: Call) {
  plan = db.plans.get(id) else fail calls.not_found()
  was = Sketch { title: plan.title, sheet_id: "full", parts: plan.layout.parts }
  now = if call is :resize(length) {
    Sketch { ..was, parts: parts_at([rect(0, 0, length, 200)], grain: :long_side) }
  } else if call is :regrain {
    Sketch { ..was, parts: parts_at(plan.layout.rects(), grain: :short_side) }
  } else {
    Sketch { ..was, title: "{was.title}!" }
  }

  _ = plans.save(edit db, edit tx, id, 3.2, Edit.of(was.design(), now.design()))
}

fn pass(edit db: State, tx: Tx, seen: Version, taker: Person) {
  author = Person.from_name(db.plans.get(seen.id)?.author_id else "")
  passing.pass_between(edit db, tx, Seen.of(seen), author.map(account), account(taker))
}

fn account(who: Person) -> Member {
  Member { id: who.name, name: who.name, role: who.role.rank() }
}

// Iva replaces the shop's one sheet with a shorter one, or else adds the full one again.
fn restock(edit db: State, tx: Tx) {
  if tx.user_id != "iva" { fail calls.forbidden("Iva keeps the shop.") }
  sheet = db.shop.sheets[0]
  db.shop.sheets = [
    Sheet { ..sheet, id: "new", length: if sheet.length == 2440 { 2400 } else { 2440 } },
  ]
}

// Returns the id of a draft that passes, at revision 2.
fn draw(edit db: State, edit tx: Tx) -> Text {
  id = plans.create(edit db, edit tx, "Stool", "full")
  save(edit db, edit tx, id, :resize(300))
  id
}

// ## Every order, against a model

// The plan, as NOTES.md describes it. Its one part fits the sheet if it's up to 2440 mm long.
// It lies lengthwise, so `regrain` makes its grain wrong, until `resize` draws it afresh.
data Model {
  author: Person = :ann,
  former_authors: List<Person> = [],
  status: Status = :draft,
  revision: Int = 2,
  length: Extent = 300,
  is_grain_wrong: Bool = false,
  checker: Person? = none,
  signer: Person? = none,
  lines: Int = 0,
  is_listed: Bool = true,
  is_deleted: Bool = false,
}

// Returns none if the call has to be refused.
fn Model.after(self, who: Person, call: Call) -> Model? {
  if call is :restock and who is :iva { return Model { ..self, is_listed: not @is_listed } }
  if @is_deleted or @status is :issued { return none }
  next = Model { ..self, revision: @revision + 1 }
  match call {
    :restock => none
    :retitle => if who == @author and @status is :draft | :returned | :waiting {
      next
    } else {
      none
    }
    :resize(_) | :regrain if who != @author => none
    :resize(length) if length == @length and not @is_grain_wrong => self
    :resize(length) => Model { ..next.redrawn(), length, is_grain_wrong: false }
    :regrain if @is_grain_wrong => self
    :regrain => Model { ..next.redrawn(), is_grain_wrong: true }
    :decide(_, seen) | :pass(_, seen) if seen != @revision => none
    :pass(taker, _) if who.role is :student or taker.role is not :student => none
    :pass(taker, _) if taker == @author or taker == @checker => none
    :pass(taker, _) => Model {
      ..next,
      author: taker,
      former_authors: @former_authors + [@author],
      lines: @lines + 1,
    }
    :decide(:check, _) if @former_authors.has(who) => none
    :decide(:submit, _) if @length > 2440 or @is_grain_wrong => none
    :decide(:submit | :check | :sign | :hand_out, _) if not @is_listed => none
    :decide(:delete, _) => if who == @author {
      Model { is_listed: @is_listed, is_deleted: true }
    } else {
      none
    }
    :decide(decision, _) => {
      status = try status_after(decision, who == @author, who.role, @status)
      checker = if decision is :check {
        some(who)
      } else if decision is :send_back {
        none
      } else {
        @checker
      }

      signer = if decision is :sign {
        some(who)
      } else if decision is :send_back {
        none
      } else {
        @signer
      }

      Model { ..next, status, checker, signer, lines: @lines + 1 }
    }
  }
}

fn Model.redrawn(self) -> Model {
  lines = @lines + if @status is :draft { 0 } else { 1 }
  Model { ..self, status: :draft, checker: none, signer: none, lines }
}

table status_after(decision: Decision, is_author: Bool, role: Role, status: Status) -> Status? {
  :submit    | true  | _           | :draft or :returned             => :waiting
  :withdraw  | true  | _           | :waiting                        => :draft
  :check     | false | :student    | :waiting                        => :checked
  :send_back | false | :student    | :waiting                        => :returned
  :send_back | false | :instructor | :waiting or :checked or :signed => :returned
  :sign      | false | :instructor | :checked                        => :signed
  :hand_out  | false | :instructor | :signed                         => :issued
  _          | _     | _           | _                               => none
}

fn as_saved(db: State, id: Str) -> Model {
  lines = db.history.count_under(id)
  is_listed = db.shop.sheets[0].length == 2440
  plan = db.plans.get(id) else return Model { lines, is_listed, is_deleted: true }
  Model {
    author: Person.from_name(plan.author_id) else panic("that's nobody in the class"),
    former_authors: plan.former_author_ids.filter_map(name => Person.from_name(name)),
    status: plan.status(),
    revision: plan.revision,
    length: plan.layout.parts[0].length,
    is_grain_wrong: plan.layout.parts[0].grain is :short_side,
    checker: Person.from_name(plan.check()?.user_id else ""),
    signer: Person.from_name(plan.signature()?.user_id else ""),
    lines,
    is_listed,
  }
}

// Returns none if the call is refused. One that's accepted mustn't break a rule.
fn attempt(db: State, id: Text, who: Person, call: Call) -> State? {
  var after = copy db, tx = saved_state.fake_tx(who.name, Moment.epoch(), who.role.rank())
  perform(edit after, edit tx, id, call) catch _ { return none }
  saved_state.run_rules(db, after, edit tx)
  expect tx.broken_rule is none
  after
}

// Has everyone try every call, from every screen that they could have open, and goes on from each
// new state. Passes make too many orders, so after one it only goes on from a model and depth that
// aren't yet `explored`. Returns how many sheets were handed out.
fn explore(db: State, id: Text, model: Model, depth: Int, edit explored: Set<Text>) -> Int {
  var tries: List<Call> = [:retitle, :regrain, :restock, :resize(300), :resize(2440.1)], sheets = 0
  for decision in Decision.all {
    for revision in 1..=model.revision + 1 { tries.push(:decide(decision, revision)) }
  }

  for taker in Person.all {
    for revision in model.revision - 1..=model.revision { tries.push(:pass(taker, revision)) }
  }

  for who in Person.all {
    for call in tries {
      (saved, expected) = (attempt(db, id, who, call), model.after(who, call))
      expect saved.map(state => as_saved(state, id)) == expected
      if saved is some(state) and expected is some(next) and next != model {
        if next.status is :issued { sheets += 1 }
        if depth > 1 and (next.former_authors.is_empty() or explored.add("{depth} {next}")) {
          sheets += explore(state, id, next, depth - 1, edit explored)
        }
      }
    }
  }

  sheets
}

test "in every order of up to six changes, each call does just what the model says" {
  set_time_limit(2m)
  var db = State {}, tx = saved_state.fake_tx("ann", Moment.epoch())
  id = draw(edit db, edit tx)
  var explored = Set<Text>()
  expect explore(db, id, Model {}, 6, edit explored) > 0
}

// ## Who has drawn each plan, as plans are passed on and copied

type Handling = start(Person) | duplicate | pass(Person) | resize(Extent) | delete

data Drawn { id: Text, author: Person, drawers: List<Person> }

// Does this to one of the plans, and notes who has then drawn what, as NOTES.md has it.
fn handle(edit db: State, edit known: List<Drawn>, at: Int, handling: Handling, edit tx: Tx) {
  plan = copy known[at]
  revision = db.plans.get(plan.id)?.revision else panic("it hasn't been deleted")
  saved_state.act_as(edit tx, plan.author.name)
  match handling {
    :start(author) if author.role is :student => {
      saved_state.act_as(edit tx, author.name)
      known.push(Drawn { id: draw(edit db, edit tx), author, drawers: [author] })
    }
    :duplicate => known.push(Drawn { ..plan, id: plans.duplicate(edit db, edit tx, plan.id) })
    :pass(taker) if taker.role is :student and taker != plan.author => {
      db = attempt(db, plan.id, :iva, :pass(taker, revision)) else panic("they may take it")
      known[at] = Drawn { ..plan, author: taker, drawers: plan.drawers + [taker] }
    }
    :resize(length) => save(edit db, edit tx, plan.id, :resize(length.clamp(200, 2440)))
    :delete if known.size > 1 => {
      perform(edit db, edit tx, plan.id, :decide(:delete, revision))
      _ = known.remove(at)
    }
    else => {}
  }
}

test "just the students who haven't drawn a plan, or what it was copied from, can check it" (
  steps: List<(u8, Handling)>,
) {
  set_time_limit(2m)
  var db = State {}, tx = saved_state.fake_tx("ann", Moment.epoch())
  var known: List<Drawn> = [Drawn { id: draw(edit db, edit tx), author: :ann, drawers: [:ann] }]

  // Any more could come to the limit on a student's plans.
  for (choice, handling) in steps[..min(steps.size, 49)] {
    handle(edit db, edit known, Int(choice) % known.size, handling, edit tx)
  }

  for plan in known {
    revision = db.plans.get(plan.id)?.revision else panic("it hasn't been deleted")
    sent = attempt(db, plan.id, plan.author, :decide(:submit, revision)) else panic("it passes")
    for who in [Person.ann, :bo, :cy] {
      expect (attempt(sent, plan.id, who, :decide(:check, revision + 1)) is none)
        == plan.drawers.has(who)
      expect (attempt(sent, plan.id, who, :decide(:send_back, revision + 1)) is none)
        == (who == plan.author)
    }
  }
}

// ## At the same time, on the real store

// Makes the call as one change to the store, with no sign-in. Returns whether it was accepted.
fn send(id: Text, who: Person, call: Call) -> Bool {
  if who.role is :student { return send_by(rules.no_caller(), id, who, call) }
  http.as_staff(who.role.rank(), staff => send_by(staff, id, who, call))
}

fn send_by(caller: any saved_state.Author, id: Text, who: Person, call: Call) -> Bool {
  database.change(caller, (db, tx) => {
    saved_state.act_as(edit tx, who.name)
    perform(edit db, edit tx, id, call)
  }) catch calls.CallError(_) {
    return false
  }

  true
}

// Makes the `earlier` calls in turn, and then the `crossing` ones at once. Returns which of those
// were accepted, and the plan as it ends up.
fn race(earlier: [(Person, Call)], crossing: [(Person, Call)]) -> (List<Bool>, Model) {
  with saved_state.Store = database.open_in("data", state.store_options) {
    id = database.change(rules.no_caller(), (db, tx) => {
      saved_state.act_as(edit tx, "ann")
      draw(edit db, edit tx)
    })

    for (who, call) in earlier { expect send(id, who, call) }
    accepted = simulate(only: [], () => tasks.map(crossing, ((who, call)) => send(id, who, call)))
    (accepted, as_saved(database.state(), id))
  }
}

const submission = (Person.ann, Call.decide(:submit, 2))
const review = (Person.bo, Call.decide(:check, 3))
const signature = (Person.iva, Call.decide(:sign, 4))

test "of three reviews and a withdrawal at once, just one counts" {
  set_time_limit(2m)
  crossing: [(Person, Call)] = [
    review,
    (:cy, :decide(:check, 3)),
    (:iva, :decide(:send_back, 3)),
    (:ann, :decide(:withdraw, 3)),
  ]
  (accepted, plan) = race([submission], crossing)
  expect accepted.count(it => it) == 1
  (who, call) = crossing[accepted.find(true) else panic("one was accepted")]
  expect plan == Model { status: :waiting, revision: 3, lines: 1 }.after(who, call)
}

test "if a new title crosses a check, just one of them counts" {
  set_time_limit(2m)
  (accepted, plan) = race([submission], [review, (:ann, :retitle)])
  expect accepted[0] != accepted[1] and plan.revision == 4
  expect plan.status == if accepted[0] { Status.checked } else { Status.waiting }
}

test "if a change crosses two signatures, the new layout has neither" {
  set_time_limit(2m)
  (accepted, plan) =
    race([submission, review], [signature, (:jo, :decide(:sign, 4)), (:ann, :resize(900))])
  signatures = accepted[..2].count(it => it)
  expect accepted[2] and signatures <= 1
  expect plan == Model { length: 900, revision: 5 + signatures, lines: 3 + signatures }
}

test "if two handouts cross a change, there's one sheet for the signed layout, or none" {
  set_time_limit(2m)
  (accepted, plan) = race(
    [submission, review, signature],
    [(:iva, :decide(:hand_out, 5)), (:jo, :decide(:hand_out, 5)), (:ann, :resize(900))],
  )
  expect accepted.count(it => it) == 1
  expect plan
    == if accepted[2] {
      Model { length: 900, revision: 6, lines: 4 }
    } else {
      Model { status: :issued, revision: 6, checker: :bo, signer: :iva, lines: 4 }
    }
}

test "of two passes and a handout at once, just one counts" {
  set_time_limit(2m)
  crossing: [(Person, Call)] = [
    (:iva, :pass(:cy, 5)), (:jo, :pass(:cy, 5)), (:jo, :decide(:hand_out, 5)),
  ]
  (accepted, plan) = race([submission, review, signature], crossing)
  expect accepted.count(it => it) == 1
  (who, call) = crossing[accepted.find(true) else panic("one was accepted")]
  expect plan
    == Model { status: :signed, revision: 5, checker: :bo, signer: :iva, lines: 3 }.after(who, call)
}

test "if a pass crosses its taker's check and its author's change, just one of them gets there first" {
  set_time_limit(2m)
  (accepted, plan) = race([submission], [(:iva, :pass(:bo, 3)), review, (:ann, :resize(900))])
  if accepted[0] {
    expect accepted == [true, false, false]
    expect plan
      == Model { author: :bo, former_authors: [:ann], status: :waiting, revision: 4, lines: 2 }
  } else {
    checks = accepted[1..2].count(it => it)
    expect accepted[2] and plan == Model { length: 900, revision: 4 + checks, lines: 2 + checks }
  }
}
