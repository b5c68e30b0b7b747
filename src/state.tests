// These tests break each rule in `State.rules` on purpose. The mutations never do, so nothing else
// would notice if a rule were weakened or removed. Ann, Bo and Cy are students, and Iva teaches.
import ../share/geometry { rect }
import ../share/layouts { layout_of }
import ../share/lengths { Mm }
import ./saved_plan { Stage, Stamp }

fn stamp(user_id: Str) -> Stamp { Stamp { user_id, at: Moment.epoch() } }
fn checked(checker: Str = "bo") -> Stage { :checked(stamp(checker)) }
fn signed(signer: Str = "iva") -> Stage { :signed(stamp("bo"), stamp(signer)) }
fn issued(giver: Str = "iva") -> Stage { :issued(stamp("bo"), stamp("iva"), stamp(giver)) }

// Ann's plan, which passes unless its seat is longer than the sheet's 1000 mm.
fn stool(stage: Stage = :draft, seat: Mm = 300, blade: BladeWidth = 3.2) -> Plan {
  layout = layout_of([rect(0, 0, seat, 300)], blade: blade)
  Plan { author_id: "ann", title: "Stool", layout, stage, changed_at: Moment.epoch() }
}

fn is_allowed(user_id: Str, role: Role, before: State, make_edit: fn(edit State)) -> Bool {
  var after = copy before, tx = saved_state.fake_tx(user_id, Moment.epoch(), role.rank())
  make_edit(edit after)
  saved_state.run_rules(before, after, edit tx)
  tx.broken_rule is none
}

// Whether the rules let someone replace one plan with another.
fn may_save(user_id: Str, role: Role, was: Plan?, now: Plan?) -> Bool {
  var before = State {}
  if was is some(plan) { before.plans.insert("1", plan) }
  is_allowed(user_id, role, before, current => {
    if now is some(plan) { current.plans.put("1", plan) } else { current.plans.remove("1") }
  })
}

test "only an instructor can set someone else's name" {
  expect is_allowed("ann", :student, State {}, current => current.names.put("ann", "Ann"))
  expect not is_allowed("bo", :student, State {}, current => current.names.put("ann", "Ann"))
  expect is_allowed("iva", :instructor, State {}, current => current.names.put("ann", "Ann"))
}

test "only an instructor changes the blade or the sheets" {
  expect is_allowed("iva", :instructor, State {}, current => { current.shop.blade = 1 })
  expect not is_allowed("ann", :student, State {}, current => { current.shop.blade = 1 })
  expect not is_allowed("ann", :student, State {}, current => {
    current.shop.sheets[0].length = 5000
  })
}

test "only its author draws, sends or deletes a plan" {
  (user_id, role) = each(("ann", Role.student), ("bo", Role.student), ("iva", Role.admin))
  is_author = user_id == "ann"
  expect may_save(user_id, role, none, stool()) == is_author
  expect may_save(user_id, role, stool(), stool(seat: 400)) == is_author
  expect may_save(user_id, role, stool(), Plan { ..stool(), title: "Bench" }) == is_author
  expect may_save(user_id, role, stool(), stool(:waiting)) == is_author
  expect may_save(user_id, role, stool(), none) == is_author
  expect not may_save(user_id, role, stool(), Plan { ..stool(), author_id: "bo" })
}

test "a plan only moves forward if it passes with the shop's blade" {
  expect may_save("ann", :student, stool(), stool(seat: 1001))
  expect not may_save("ann", :student, stool(seat: 1001), stool(:waiting, seat: 1001))
  expect not may_save("ann", :student, stool(:waiting), stool(:waiting, seat: 1001))
  expect not may_save("ann", :student, stool(blade: 1), stool(:waiting, blade: 1))
  expect not may_save("iva", :admin, stool(signed(), blade: 1), stool(issued(), blade: 1))
}

test "only a classmate checks a plan, and never its author" {
  expect may_save("bo", :student, stool(:waiting), stool(checked()))
  expect not may_save("ann", :student, stool(:waiting), stool(checked(each("ann", "bo"))))
  expect not may_save("ann", :student, none, stool(checked()))
  expect not may_save("cy", :student, stool(:waiting), stool(checked()))
  expect not may_save("bo", :student, stool(), stool(checked()))
  expect not may_save("iva", :instructor, stool(:waiting), stool(checked("iva")))
}

test "only an instructor signs, after someone else has checked" {
  expect may_save("iva", :instructor, stool(checked()), stool(signed()))
  expect not may_save("cy", :student, stool(checked()), stool(signed(each("cy", "iva"))))
  expect not may_save("iva", :instructor, stool(checked()), stool(signed("jo")))
  expect not may_save("iva", :instructor, stool(:waiting), stool(signed()))

  promoted = each("ann", "bo")
  expect not may_save(promoted, :instructor, stool(checked()), stool(signed(promoted)))
}

test "changing a layout cancels the check and the signature" {
  stage = each(checked(), signed())
  expect may_save("ann", :student, stool(stage), stool(seat: 300.1))
  expect may_save("ann", :student, stool(stage), Plan { ..stool(stage), title: "Bench" })
  expect not may_save("ann", :student, stool(stage), stool(stage, seat: 300.1))
}

test "only a signed plan gets a sheet, and then it never changes" {
  expect may_save("iva", :instructor, stool(signed()), stool(issued()))
  expect not may_save("iva", :instructor, stool(checked()), stool(issued()))
  expect not may_save("ann", :student, stool(signed()), stool(issued("ann")))
  expect not may_save("iva", :instructor, stool(issued()), stool(signed()))
  expect not may_save("ann", :student, stool(issued()), stool(seat: 400))
  expect not may_save("ann", :student, stool(issued()), none)
}

test "only its author or a reviewer sets a plan back" {
  expect may_save("cy", :student, stool(:waiting), stool(:returned(stamp("cy"))))
  expect may_save("iva", :instructor, stool(signed()), stool(:returned(stamp("iva"))))
  expect not may_save("cy", :student, stool(:waiting), stool(:returned(stamp("iva"))))
  expect not may_save(
    "cy",
    :student,
    stool(signed()),
    stool(each(Stage.draft, checked(), Stage.returned(stamp("cy")))),
  )
}

test "a plan's history is never rewritten, and only goes with its plan" {
  var before = State {}
  before.plans.insert("1", stool())
  before.history.insert(("1", 2), Private("ann", Entry {
    stamp: stamp("iva"),
    what: :returned("No."),
  }))

  forged = Private("ann", Entry { stamp: stamp("iva"), what: :signed })
  expect not is_allowed("ann", :student, before, current => current.history.put(("1", 2), forged))
  expect not is_allowed("ann", :student, before, current => current.history.remove(("1", 2)))
  expect not is_allowed("ann", :student, before, current => current.plans.remove("1"))
  expect is_allowed("ann", :student, before, current => {
    current.history.remove(("1", 2))
    current.plans.remove("1")
  })
}
