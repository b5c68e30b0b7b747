// These tests break each rule in `State.rules` on purpose. The mutations never do, so nothing else
// would notice if a rule were weakened or removed. Each names the rule that has to refuse, or else
// another rule could refuse in its place. Ann, Bo and Cy are students, and Iva teaches.
import ../share/geometry { rect }
import ../share/layouts { Layout, layout_of }
import ../share/lengths { Mm }
import ./saved_plan { Stage, Stamp }

fn stamp(user_id: Str) -> Stamp { Stamp { user_id, at: Moment.epoch() } }
fn checked(checker: Str = "bo") -> Stage { :checked(stamp(checker)) }
fn signed(signer: Str = "iva") -> Stage { :signed(stamp("bo"), stamp(signer)) }
fn issued(giver: Str = "iva") -> Stage { :issued(stamp("bo"), stamp("iva"), stamp(giver)) }

// Ann's plan, which passes unless its seat is longer than the sheet's 1000 mm.
fn stool(stage: Stage = :draft, seat: Mm = 300, blade: BladeWidth = 3.2) -> Plan {
  layout = layout_of([rect(0, 0, seat, 300)], blade: blade)
  Plan { author_id: "ann", title: "Stool", layout, stage, changed_at: Moment.epoch() }
}

// A shop that lists the stool's sheet, and has this as its plan "1".
fn holding(plan: Plan?) -> State {
  var state = State { shop: Shop { sheets: [stool().layout.sheet] } }
  if plan is some(saved) { state.plans.insert("1", saved) }
  state
}

// Returns the name of the first rule that a change breaks.
fn rule_against(user_id: Str, role: Role, before: State, make_edit: fn(edit State)) -> Text? {
  var after = copy before, tx = saved_state.fake_tx(user_id, Moment.epoch(), role.rank())
  make_edit(edit after)
  saved_state.run_rules(before, after, edit tx)
  tx.broken_rule.map(broken => Text(broken.text()))
}

// The same, for someone who replaces one plan with another, as its next revision.
fn refusal(user_id: Str, role: Role, was: Plan?, now: Plan?) -> Text? {
  rule_against(user_id, role, holding(was), current => {
    plan = now else return current.plans.remove("1")
    current.plans.put("1", Plan { ..plan, revision: 2 })
  })
}

test "only an instructor can set someone else's name" {
  rule = "only an instructor can set someone else's name"
  expect rule_against("ann", :student, State {}, current => current.names.put("ann", "Ann")) is none
  expect rule_against("bo", :student, State {}, current => current.names.put("ann", "Ann")) == rule
  expect rule_against("iva", :instructor, State {}, current => current.names.put("ann", "Ann"))
    is none
}

test "only an instructor changes the blade or the sheets" {
  rule = "only an instructor changes the blade or the sheets"
  expect rule_against("iva", :instructor, State {}, current => { current.shop.blade = 1 }) is none
  expect rule_against("ann", :student, State {}, current => { current.shop.blade = 1 }) == rule
  expect rule_against("ann", :student, State {}, current => {
    current.shop.sheets[0].length = 5000
  }) == rule
}

test "only its author draws, sends or deletes a plan" {
  rule = "only its author draws, sends or deletes a plan"
  (user_id, role) = each(("ann", Role.student), ("bo", Role.student), ("iva", Role.admin))
  expected: Text? = if user_id == "ann" { none } else { rule }
  expect refusal(user_id, role, none, stool()) == expected
  expect refusal(user_id, role, stool(), stool(seat: 400)) == expected
  expect refusal(user_id, role, stool(), Plan { ..stool(), title: "Bench" }) == expected
  expect refusal(user_id, role, stool(), stool(:waiting)) == expected
  expect refusal(user_id, role, stool(), none) == expected
  expect refusal(user_id, role, stool(), Plan { ..stool(), author_id: "bo" }) == rule
}

fn stool_on(sheet: Sheet) -> Plan {
  Plan { ..stool(), layout: Layout { ..stool().layout, sheet } }
}

test "a plan's sheet comes from the shop's list" {
  rule = "a plan's sheet comes from the shop's list"
  listed = stool().layout.sheet
  made_up = each(
    Sheet { id: "huge", name: "Huge", length: 5000, width: 5000 },
    Sheet { ..listed, length: 1000.1 },
    Sheet { ..listed, name: "Walnut" },
  )

  expect refusal("ann", :student, none, stool_on(made_up)) == rule
  expect refusal("ann", :student, stool(), stool_on(made_up)) == rule
  expect refusal("ann", :student, stool_on(made_up), stool()) is none
}

test "a sheet that's off the list is only for the plan that has it, and its author's copies" {
  rule = "a plan's sheet comes from the shop's list"
  original = stool_on(Sheet { id: "old", name: "Old stock", length: 3000, width: 1500 })
  expect refusal("ann", :student, original, Plan { ..original, title: "Bench" }) is none

  var before = holding(original)
  before.plans.insert("2", stool())
  expect rule_against("ann", :student, before, current => current.plans.put("3", original)) is none
  expect rule_against("bo", :student, before, current => {
    current.plans.put("3", Plan { ..original, author_id: "bo" })
  }) == rule

  expect rule_against("ann", :student, before, current => {
    current.plans.put("2", Plan { ..original, revision: 2 })
  }) == rule
}

test "a plan only moves forward if it passes with the shop's blade" {
  rule = "a plan only moves forward if it passes with the shop's blade"
  expect refusal("ann", :student, stool(), stool(seat: 1001)) is none
  expect refusal("ann", :student, stool(seat: 1001), stool(:waiting, seat: 1001)) == rule
  expect refusal("ann", :student, stool(:waiting), stool(:waiting, seat: 1001)) == rule
  expect refusal("ann", :student, stool(blade: 1), stool(:waiting, blade: 1)) == rule
  expect refusal("iva", :admin, stool(signed(), blade: 1), stool(issued(), blade: 1)) == rule
}

test "only a classmate checks a plan, and never its author" {
  rule = "only a classmate checks a plan, and never its author"
  expect refusal("bo", :student, stool(:waiting), stool(checked())) is none
  expect refusal("ann", :student, stool(:waiting), stool(checked(each("ann", "bo")))) == rule
  expect refusal("ann", :student, none, stool(checked())) == rule
  expect refusal("cy", :student, stool(:waiting), stool(checked())) == rule
  expect refusal("bo", :student, stool(), stool(checked())) == rule
  expect refusal("iva", :instructor, stool(:waiting), stool(checked("iva"))) == rule
}

test "only an instructor signs, after someone else has checked" {
  rule = "only an instructor signs, after someone else has checked"
  expect refusal("iva", :instructor, stool(checked()), stool(signed())) is none
  expect refusal("cy", :student, stool(checked()), stool(signed(each("cy", "iva")))) == rule
  expect refusal("iva", :instructor, stool(checked()), stool(signed("jo"))) == rule

  // A signature can't be saved without a check, so this has to make one up.
  expect refusal("iva", :instructor, stool(:waiting), stool(signed()))
    == "only a classmate checks a plan, and never its author"

  promoted = each("ann", "bo")
  expect refusal(promoted, :instructor, stool(checked()), stool(signed(promoted))) == rule
}

test "changing a layout cancels the check, the signature and the request for a check" {
  rule = "a plan with a new layout is a draft"
  stage = each(checked(), signed(), Stage.waiting, Stage.returned(stamp("iva")))
  expect refusal("ann", :student, stool(stage), stool(seat: 300.1)) is none
  expect refusal("ann", :student, stool(stage), Plan { ..stool(stage), title: "Bench" }) is none
  expect refusal("ann", :student, stool(stage), stool(stage, seat: 300.1)) == rule
}

test "a new plan starts as a draft" {
  stage = each(Stage.waiting, Stage.returned(stamp("iva")), Stage.returned(stamp("ann")))
  expect refusal("ann", :student, none, stool(stage)) == "a plan with a new layout is a draft"
}

test "every change to a plan raises its revision" {
  before = holding(Plan { ..stool(), revision: 5 })
  changed = each(stool(seat: 400), stool(:waiting), Plan { ..stool(), title: "Bench" })
  revision = each(4, 5)
  expect rule_against("ann", :student, before, current => {
    current.plans.put("1", Plan { ..changed, revision })
  }) == "every change to a plan raises its revision"
}

test "only a signed plan gets a sheet, and then it never changes" {
  rule = "only a signed plan gets a sheet, and then it never changes"
  expect refusal("iva", :instructor, stool(signed()), stool(issued())) is none
  expect refusal("iva", :instructor, stool(checked()), stool(issued())) == rule
  expect refusal("ann", :student, stool(signed()), stool(issued("ann"))) == rule
  expect refusal("iva", :instructor, stool(issued()), stool(signed())) == rule
  expect refusal("ann", :student, stool(issued()), stool(seat: 400)) == rule
  expect refusal("ann", :student, stool(issued()), none) == rule
}

test "only its author or a reviewer sets a plan back" {
  rule = "only its author or a reviewer sets a plan back"
  expect refusal("cy", :student, stool(:waiting), stool(:returned(stamp("cy")))) is none
  expect refusal("iva", :instructor, stool(signed()), stool(:returned(stamp("iva")))) is none
  expect refusal("cy", :student, stool(:waiting), stool(:returned(stamp("iva")))) == rule

  undone = stool(each(Stage.draft, checked(), Stage.returned(stamp("cy"))))
  expect refusal("cy", :student, stool(signed()), undone) == rule
}

test "a plan's history is never rewritten, and only goes with its plan" {
  rule = "a plan's history is never rewritten"
  var before = holding(stool())
  before.history.insert(("1", 2), Private("ann", Entry {
    stamp: stamp("iva"),
    what: :returned("No."),
  }))

  forged = Private("ann", Entry { stamp: stamp("iva"), what: :signed })
  expect rule_against("ann", :student, before, current => current.history.put(("1", 2), forged))
    == rule
  expect rule_against("ann", :student, before, current => current.history.remove(("1", 2))) == rule
  expect rule_against("ann", :student, before, current => current.plans.remove("1"))
    == "a deleted plan's history goes with it"
  expect rule_against("ann", :student, before, current => {
    current.history.remove(("1", 2))
    current.plans.remove("1")
  }) is none
}
