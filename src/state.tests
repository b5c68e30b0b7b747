// These tests break each rule in `State.rules` on purpose. The mutations never do, so nothing else
// would notice if a rule were weakened or removed. The same works for a rule that you add.
import ../share/geometry { rect }
import ../share/layouts { layout_of }

fn stool() -> Plan {
  layout = layout_of([rect(0, 0, 300, 300)], blade: 3.2)
  Plan { author_id: "ann", title: "Stool", layout, changed_at: Moment.epoch() }
}

// Returns whether the rules let `user_id` make this edit, starting from a State in which Ann has
// one plan.
fn is_allowed(user_id: Str, role: Int = 0, make_edit: fn(edit State)) -> Bool {
  var before = State {}
  before.plans.insert("1", stool())
  var after = copy before, tx = saved_state.fake_tx(user_id, Moment.epoch(), role)
  make_edit(edit after)
  saved_state.run_rules(before, after, edit tx)
  tx.broken_rule is none  // It's an Error, whose text() is the rule's message, or else its name.
}

test "only an instructor can set someone else's name" {
  expect is_allowed("ann", current => current.names.put("ann", "Ann"))
  expect not is_allowed("bo", current => current.names.put("ann", "Ann"))
  expect is_allowed("bo", Role.instructor.rank(), current => current.names.put("ann", "Ann"))
}

test "only its author draws, renames or deletes a plan" {
  anns_plan = Plan { ..stool(), title: "Bench" }
  expect is_allowed("ann", current => current.plans.put(each("1", "2"), anns_plan))
  expect not is_allowed("bo", current => current.plans.put(each("1", "2"), anns_plan))
  expect not is_allowed("bo", current => current.plans.remove("1"))
}

test "only an instructor changes the blade or the sheets" {
  expect is_allowed("iva", Role.instructor.rank(), current => { current.shop.blade = 1 })
  expect not is_allowed("ann", current => { current.shop.blade = 1 })
  expect not is_allowed("ann", current => { current.shop.sheets[0].length = 5000 })
}
