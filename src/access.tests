import calls { Edit }
import server/access_test { Customer }
import server/scenarios { Reply, anonymous }
import server/two_worlds
import ../share/statuses { Status }
import ./helpers { Class, drawn, id_of, invited, joined, redraw, seen_by, signed_in }
import ./main { play }
import ./people
import ./sign_off
import ./plans
import ./workbench
import ./history
import ./account
import ./shop
import ./passing

// This fails if a user can see or change what's another's, or use what's only for staff. It finds
// each export by itself, so only what's meant for everyone is listed here.
test "each route keeps users apart" with scenarios {
  set_time_limit(5m)
  access_test.run(play, set_up_users, [
    :shared("/_calls/account/join"),
    :shared("/_calls/reset/*"),
    :shared("/_calls/shop/setup"),

    // Any classmate may review a plan that's waiting. sign_off.tests tries every other stage.
    :shared_reply("POST /_calls/workbench/to_check"),
    :shared_input("POST /_calls/sign_off/check", "id"),
    :shared_input("POST /_calls/sign_off/send_back", "id"),
  ])
}

// The test above lets a `:shared` route send anything. This one plays a scene twice, changing only
// a secret, and fails if any route then sends an outsider something different. Copy it for each
// thing that the app hides, as the tests below do for a note and a title.
test "only an instructor can tell what a student's email address is" with scenarios {
  set_time_limit(5m)
  two_worlds.run(play, worlds => {
    (admin, (bo, _)) = (signed_in("admin"), invited("bo"))
    _ = worlds.secretly_either(
      owner: admin,
      outsiders: [bo, anonymous()],
      () => admin.post_call(Server.people.invite("Ann", "ann@example.com", :student)),
      () => admin.post_call(Server.people.invite("Ann", "amy@example.com", :student)),
    )

    bo.send(Server.sign_off.submit(seen_by(bo, drawn(bo))))
  })
}

test "a classmate can't tell what an instructor's note says, even on a plan that they checked"
    with scenarios {
  set_time_limit(5m)
  two_worlds.run(play, worlds => {
    class = Class()
    id = class.plan_that_is(:checked)
    seen = class.seen(id)
    _ = worlds.secretly_either(
      owner: class.iva,
      outsiders: [class.bo, anonymous()],
      () => class.iva.post_call(Server.sign_off.send_back(seen, "Careless work.")),
      () => class.iva.post_call(Server.sign_off.send_back(seen, "Nearly there!")),
    )

    class.advance(id, :checked)
    class.bo.send(Server.sign_off.submit(seen_by(class.bo, drawn(class.bo))))
  })
}

test "a former author can't tell what a note on the plan says, whenever it was written"
    with scenarios {
  set_time_limit(5m)
  is_passed_first = each(false, true)
  two_worlds.run(play, worlds => {
    (class, cy) = (Class(), joined("cy"))
    id = class.plan_that_is(:checked)
    if is_passed_first { class.pass(id, "cy") }
    seen = seen_by(class.iva, id)
    _ = worlds.secretly_either(
      owner: class.iva,
      outsiders: [class.ann, anonymous()],
      () => class.iva.post_call(Server.sign_off.send_back(seen, "Careless work.")),
      () => class.iva.post_call(Server.sign_off.send_back(seen, "Nearly there!")),
    )

    if not is_passed_first { class.pass(id, "cy") }
    cy.send(Server.sign_off.submit(seen_by(cy, id)))
    class.ann.send(Server.sign_off.submit(seen_by(class.ann, drawn(class.ann))))
  })
}

test "a classmate can't tell what's in a draft" with scenarios {
  set_time_limit(5m)
  two_worlds.run(play, worlds => {
    (ann, bo) = (joined("ann"), joined("bo"))
    _ = worlds.secretly_either(
      owner: ann,
      outsiders: [bo, anonymous()],
      () => ann.post_call(Server.plans.create("Birdhouse", "full")),
      () => ann.post_call(Server.plans.create("Toy chest", "full")),
    )

    bo.send(Server.sign_off.submit(seen_by(bo, drawn(bo))))
  })
}

test "a classmate who had no part in a plan can't tell what's in it, once it has left the queue"
    with scenarios {
  set_time_limit(5m)
  two_worlds.run(play, worlds => {
    (class, cy) = (Class(), joined("cy"))
    _ = worlds.secretly_either(
      owner: class.ann,
      outsiders: [cy, anonymous()],
      () => review_four_plans(class, "Birdhouse"),
      () => review_four_plans(class, "Toy chest"),
    )

    cy.send(Server.sign_off.submit(seen_by(cy, drawn(cy))))
  })
}

// Returns Ann's workbench, which shows them all.
fn review_four_plans(class: Class, title: Str) -> Reply {
  for status in [Status.returned, :checked, :signed, :issued] {
    _ = class.plan_that_is(status, title)
  }

  class.ann.post_call(Server.workbench.get())
}

// The statuses at which someone can open a plan of Ann's that Bo has reviewed.
table open_at(name: Str) -> Str {
  "ann" or "iva" => "draft returned waiting checked signed issued"
  "bo"           => "returned waiting checked signed issued"
  _              => "waiting"
}

test "a plan and its history open for just the right people, at every stage" with scenarios {
  play(() => {
    (class, cy) = (Class(), joined("cy"))
    for status in Status.all {
      id = class.plan_that_is(status)
      for (name, person) in [("ann", class.ann), ("bo", class.bo), ("cy", cy), ("iva", class.iva)] {
        expected = if open_at(name).contains(status.name) { 200 } else { 404 }
        expect person.post_call(Server.plans.get(id)).status() == expected
        expect person.post_call(Server.history.of_plan(id)).status() == expected
      }
    }
  })
}

// List what a lower role may use after `except`, so that a route that's added later is refused too.
const only_for_admins = """
  /_calls/people/* except /_calls/people/list /_calls/people/invite /_calls/people/withdraw
  /_calls/people/set_disabled
  """

// This is called for each of two users, on one server. If the test can't make an export work, it
// prints a line to add here, and a release waits for that.
fn set_up_users(name: Str) -> Customer {
  (user, signed_out, admin) = (joined(name), joined("old-{name}"), signed_in("admin"))
  expect signed_out.post("/_calls/sign_out", "").status() == 204
  ((clerk, _), (leaver, leaver_id)) =
    (invited("clerk-{name}", :instructor), invited("left-{name}", :instructor))
  admins_name = admin.send(Server.account.me()).name
  _ = admin.send(Server.account.rename(Edit.of(admins_name, admins_name)))
  _ = admin.post_call(Server.shop.set_blade(Edit.of(3.2, 3.2)))
  classmate = joined("mate-{name}")
  (stool, user_id) = (seen_by(classmate, drawn(classmate, "Stool for {name}")), id_of(admin, name))
  take_every_step(Class { ann: user, bo: classmate, iva: admin }, "Shelves for {name}")
  admin.send(Server.passing.pass_on(stool, user_id))
  Customer {
    people: [user, classmate],
    staff: [copy admin, copy clerk],  // They may see every user's data.
    staff_only: [
      "/_calls/people/*", "/_calls/register/*", "/_calls/account/rename", "/_calls/shop/set_blade",
      "/_calls/shop/add_sheet", "/_calls/shop/remove_sheet", "/_calls/sign_off/sign",
      "/_calls/sign_off/hand_out", "/_calls/passing/pass_on",
    ],
    refused: [(signed_out, "/_calls/account/me"), (clerk, only_for_admins)],
    leavers: [(leaver, admin.new_call(Server.people.set_disabled(leaver_id, true)))],
  }
}

// This leaves no plan waiting for a check, since the whole class may see those.
fn take_every_step(class: Class, title: Str) {
  _ = class.plan_that_is(:issued, title)
  returned = class.plan_that_is(:returned, title)
  redraw(class.ann, returned, sketch => {
    sketch.parts[0].grain = :long_side
    sketch.parts[1].grain = :short_side
  })

  class.ann.send(Server.sign_off.withdraw(class.seen(class.plan_that_is(:waiting, title))))
}
