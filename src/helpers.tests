// The helpers that scenes share. One that only a single file needs stays in that file.
//
// `Server.FILE.NAME(…)` makes the call that the page would. A client's `send` sends it and returns
// the result, or fails as it would on the page. `post_call` returns the whole reply.
import calls { Edit, Seen }
import test_tabs { BrowserTab, css }
import server/scenarios {
  Checkpoint, TestClient, anonymous, as_user, becomes_true, checkpoint, last_as_reply, wait,
}
import ../share/designs { design_parts }
import ../share/geometry { Rect }
import ../share/layouts { Grain, Parts }
import ../share/lengths { Mm }
import ../share/samples { parts_at, rect }
import ../share/statuses { Status }
import ./plans { Design, Version }
import ./roles { Role }
import ./saved_plan { Title }
import ./people
import ./reset
import ./account
import ./shop
import ./history
import ./sign_off
import ./passing

// ## People

// A student who has accepted their invitation, and signed in.
pub fn joined(name: Str) -> TestClient { invited(name).0 }

// Returns someone whom the admin has invited, and their account's id.
pub fn invited(name: Str, role: Role = :student) -> (TestClient, Text) {
  (admin, since) = (signed_in("admin"), checkpoint())
  admin.send(Server.people.invite(name, "{name}@example.com", role))
  anonymous().send(Server.reset.set_password(mailed_code(name, since), "a-password"))
  (signed_in(name), id_of(admin, name))
}

pub fn id_of(staff: TestClient, name: Str) -> Text {
  everyone = staff.send(Server.people.list())
  copy (everyone.first_where(it => it.email == "{name}@example.com") else panic("not listed")).id
}

pub fn set_role(name: Str, role: Role) {
  admin = signed_in("admin")
  admin.send(Server.people.set_role(id_of(admin, name), role))
}

// Returns the code in the newest mail to them, which starts with a link that ends in it.
pub fn mailed_code(name: Str, since: Checkpoint) -> Text {
  to_them: Text = "MAIL {name.lower_ascii()}@example.com"
  expect becomes_true(20s, () => not since.outgoing_calls(to_them).is_empty())
  line = copy last_as_reply(since.outgoing_calls(to_them)).body.lines()[0]
  Text(line.cut('#').1 else panic("the mail starts with a link"))
}

// The settings in `play` add an admin, who is `signed_in("admin")`.
pub fn signed_in(name: Str) -> TestClient {
  signing_in = Server.account.sign_in("{name}@example.com", "a-password")
  as_user(name).with_login(anonymous().post_call(signing_in))
}

pub fn sign_in_by_form(tab: BrowserTab, name: Str, password: Str) {
  tab.type("Email", "{name}@example.com")
  tab.type("Password", password)
  tab.click("Sign in")
}

// ## Plans

// Two parts in a row, with just room for the shop's 3.2 mm blade between them.
pub fn two_shelves() -> List<Rect> { [rect(0, 0, 800, 300), rect(803.2, 0, 600, 300)] }

// Creates a plan on a full sheet, and returns its id.
pub fn drawn(
  author: TestClient,
  title: Title = "Shelves",
  rects: [Rect] = two_shelves(),
  grain: Grain = :either_way,
) -> Text {
  id = author.send(Server.plans.create(title, "full"))
  redraw(author, id, sketch => { sketch.parts = parts_at(rects, grain: grain) })
  id
}

// A plan with "Long side" parts of these sizes, all at 0, 0.
pub fn heaped(author: TestClient, sizes: [(Mm, Mm)]) -> Text {
  rects = sizes.map(((length, width)) => rect(0, 0, length, width))
  drawn(author, "Bookcase", rects, grain: :long_side)
}

// What a test draws. The server takes a `Design`, which has each part's length and width in one
// field. This has a layout's own parts, which are easier to make and to change.
pub data Sketch { title: Title, sheet_id: Text, parts: Parts }

pub fn Sketch.design(self) -> Design {
  Design { title: @title, sheet_id: @sheet_id, parts: design_parts(@parts) }
}

pub fn sketch_of(author: TestClient, id: Str) -> Sketch {
  plan = author.send(Server.plans.get(id))
  Sketch { title: plan.title, sheet_id: plan.layout.sheet.id, parts: plan.layout.parts }
}

pub fn design_of(author: TestClient, id: Str) -> Design { sketch_of(author, id).design() }

// Saves a change to a plan as the editor would, for the blade that the shop has now.
pub fn redraw(author: TestClient, id: Str, change: fn(edit Sketch)) {
  saved = sketch_of(author, id)
  var changed = copy saved
  change(edit changed)
  blade = author.send(Server.shop.setup()).blade
  _ = author.send(Server.plans.save(id, blade, Edit.of(saved.design(), changed.design())))
}

pub fn seen_by(person: TestClient, id: Str) -> Seen<Version> {
  Seen.of(person.send(Server.plans.get(id)).version)
}

pub fn history_for(person: TestClient, id: Str) -> List<Text> {
  person.send(Server.history.of_plan(id)).reversed().map(entry => "{entry.name} {entry.what}")
}

// ## A class

// Ann draws, Bo checks, and Iva is their instructor.
pub data Class { ann: TestClient, bo: TestClient, iva: TestClient }

pub fn Class.new() -> Class {
  Class { ann: joined("ann"), bo: joined("bo"), iva: invited("iva", :instructor).0 }
}

pub fn Class.seen(self, id: Str) -> Seen<Version> { seen_by(@ann, id) }
pub fn Class.status(self, id: Str) -> Status { @ann.send(Server.plans.get(id)).status }

// Takes a plan of Ann's from the stage that it's at to `goal`. It's Bo who returns it, if that's
// the goal. If it `is_watched`, an open page has the time to show every stage.
pub fn Class.advance(self, id: Str, goal: Status, is_watched: Bool = false) {
  loop {
    plan = @ann.send(Server.plans.get(id))
    if plan.status == goal { return }
    seen = Seen.of(plan.version)
    match plan.status {
      :draft | :returned => @ann.send(Server.sign_off.submit(seen))
      :waiting if goal is :returned =>
        @bo.send(Server.sign_off.send_back(seen, "{plan.title}: too narrow."))
      :waiting => @bo.send(Server.sign_off.check(seen))
      :checked => @iva.send(Server.sign_off.sign(seen))
      :signed => @iva.send(Server.sign_off.hand_out(seen))
      :issued => panic("the plan was already past its goal")
    }

    if is_watched { catch_up() }
  }
}

// Takes a new plan of Ann's as far as `status`, and returns its id.
pub fn Class.plan_that_is(
  self,
  status: Status,
  title: Title = "Shelves",
  rects: [Rect] = two_shelves(),
  grain: Grain = :either_way,
) -> Text {
  id = drawn(@ann, title, rects, grain: grain)
  @advance(id, status)
  id
}

// The same, for a plan with one "Long side" part of 800 × 300.
pub fn Class.stool(self, status: Status) -> Text {
  @plan_that_is(status, "Stool", [rect(0, 0, 800, 300)], grain: :long_side)
}

// Iva passes a plan to the student who has this name.
pub fn Class.pass(self, id: Str, name: Str) {
  @iva.send(Server.passing.pass_on(seen_by(@iva, id), id_of(@iva, name)))
}

// ## The page

// Gives an open page the time to show the latest change.
pub fn catch_up() { wait(20s) }

pub fn has_plain_banner(tab: BrowserTab) -> Bool {
  tab.has_text(css(".verdict"), "Passes for this plan's own blade and sheet.")
    and tab.count(css(".verdict .success")) == 0
}
