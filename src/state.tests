// These tests break each rule in `State.rules` on purpose. The mutations never do, so nothing else
// would notice if a rule were weakened or removed. Each names the rule that has to refuse, or else
// another rule could refuse in its place. Ann, Bo and Cy are students, and Iva teaches.
import ../share/layouts { Grain, Layout }
import ../share/lengths { Mm }
import ../share/samples { layout_of, rect }
import ../share/statuses { Happening }
import ./saved_plan { Stage, Stamp }

fn stamp(user_id: Str) -> Stamp {
  Stamp { user_id, name: "{user_id} Smith", at: Moment.epoch() }
}

fn checked(checker: Str = "bo") -> Stage { :checked(stamp(checker)) }
fn signed(signer: Str = "iva") -> Stage { :signed(stamp("bo"), stamp(signer)) }
fn issued(giver: Str = "iva") -> Stage { :issued(stamp("bo"), stamp("iva"), stamp(giver)) }

// Ann's plan, which passes unless its seat is longer than the sheet's 1000 mm.
fn stool(stage: Stage = :draft, seat: Mm = 300, blade: BladeWidth = 3.2) -> Plan {
  layout = layout_of([rect(0, 0, seat, 300)], blade: blade)
  Plan { author_id: "ann", title: "Stool", layout, stage, changed_at: Moment.epoch() }
}

// A shop that lists the stool's sheet, and has this as its plan "1".
fn holding(plan: Plan?) -> State {
  var state = State { shop: Shop { sheets: [stool().layout.sheet] } }
  for id in ["ann", "bo", "cy", "iva"] { state.names.insert(id, "{id} Smith") }
  if plan is some(saved) { state.plans.insert("1", saved) }
  state
}

// Returns the name of the first rule that a change breaks.
fn rule_against(user_id: Str, role: Role, before: State, make_edit: fn(edit State)) -> Text? {
  var after = copy before, tx = saved_state.fake_tx(user_id, Moment.epoch(), role.rank())
  make_edit(edit after)
  saved_state.run_rules(before, after, edit tx)
  tx.broken_rule.map(broken => Text(broken.text()))
}

// The same, for someone who replaces one plan with another, as its next revision. A change of stage
// or author gets the line of history that belongs to it.
fn refusal(user_id: Str, role: Role, was: Plan?, now: Plan?) -> Text? {
  rule_against(user_id, role, holding(was), current => {
    plan = now else return current.plans.remove("1")
    current.plans.put("1", Plan { ..plan, revision: 2 })
    if was is some(earlier) and (earlier.stage, earlier.author_id) != (plan.stage, plan.author_id) {
      line = line_by(user_id, happening(earlier, plan), owner: plan.author_id)
      current.history.insert(("1", 2), line)
    }
  })
}

fn line_by(user_id: Str, what: Happening, owner: Str = "ann") -> Private<Entry> {
  Private(owner, Entry { stamp: stamp(user_id), what })
}

fn happening(was: Plan, now: Plan) -> Happening {
  if was.author_id != now.author_id {
    return :passed("{was.author_id} Smith", "{now.author_id} Smith")
  }

  match now.stage {
    :draft => if now.layout == was.layout { :withdrawn } else { :redrawn(was.status()) }
    :returned(_) => :returned("No.")
    :waiting => :submitted
    :checked(_) => :checked
    :signed(_, _) => :signed
    :issued(_, _, _) => :issued
  }
}

test "only an instructor can set someone else's name, or change a student's" {
  rule = "only an instructor changes a name"
  expect rule_against("ann", :student, State {}, current => current.names.put("ann", "Ann")) is none
  expect rule_against("bo", :student, State {}, current => current.names.put("ann", "Ann")) == rule
  expect rule_against("iva", :instructor, State {}, current => current.names.put("ann", "Ann"))
    is none

  var before = State {}
  before.names.insert("ann", "Ann")
  expect rule_against("ann", :student, before, current => current.names.put("ann", "Bo")) == rule
  expect rule_against("ann", :student, before, current => current.names.remove("ann")) == rule
}

test "only an instructor changes the blade or the sheets" {
  rule = "only an instructor changes the blade or the sheets"
  expect rule_against("iva", :instructor, State {}, current => { current.shop.blade = 1 }) is none
  expect rule_against("ann", :student, State {}, current => { current.shop.blade = 1 }) == rule
  expect rule_against("ann", :student, State {}, current => {
    current.shop.sheets[0].length = 5000
  }) == rule
}

test "only its author draws, sends or deletes a plan" {
  rule = "only its author draws, sends or deletes a plan"
  (user_id, role) = each(("ann", Role.student), ("bo", Role.student), ("iva", Role.admin))
  expected: Text? = if user_id == "ann" { none } else { rule }
  expect refusal(user_id, role, none, stool()) == expected
  expect refusal(user_id, role, stool(), stool(seat: 400)) == expected
  expect refusal(user_id, role, stool(), Plan { ..stool(), title: "Bench" }) == expected
  expect refusal(user_id, role, stool(), stool(:waiting)) == expected
  expect refusal(user_id, role, stool(), none) == expected
}

fn stool_on(sheet: Sheet, stage: Stage = :draft) -> Plan {
  Plan { ..stool(stage), layout: Layout { ..stool().layout, sheet } }
}

test "a plan's sheet comes from the shop's list" {
  rule = "a plan's sheet comes from the shop's list"
  listed = stool().layout.sheet
  made_up = each(
    Sheet { id: "huge", name: "Huge", length: 5000, width: 5000 },
    Sheet { ..listed, length: 1000.1 },
    Sheet { ..listed, name: "Walnut" },
  )

  expect refusal("ann", :student, none, stool_on(made_up)) == rule
  expect refusal("ann", :student, stool(), stool_on(made_up)) == rule
  expect refusal("ann", :student, stool_on(made_up), stool()) is none
}

test "a sheet that's off the list is only for the plan that has it, and its author's copies" {
  rule = "a plan's sheet comes from the shop's list"
  original = stool_on(Sheet { id: "old", name: "Old stock", length: 3000, width: 1500 })
  expect refusal("ann", :student, original, Plan { ..original, title: "Bench" }) is none

  var before = holding(original)
  before.plans.insert("2", stool())
  expect rule_against("ann", :student, before, current => current.plans.put("3", original)) is none
  expect rule_against("bo", :student, before, current => {
    current.plans.put("3", Plan { ..original, author_id: "bo" })
  }) == rule

  expect rule_against("ann", :student, before, current => {
    current.plans.put("2", Plan { ..original, revision: 2 })
  }) == rule
}

test "a plan's sheet isn't swapped for one of its name and size" {
  rule = "a plan's sheet isn't swapped for one of its name and size"
  listed = stool().layout.sheet
  for (name, is_alike) in [("Ply", true), (" Ply  ", true), ("ply", false), ("P ly", false)] {
    signed_on_it = stool_on(Sheet { ..listed, id: "removed", name }, stage: signed())
    expect refusal("ann", :student, signed_on_it, stool())
      == if is_alike { some(rule) } else { none }
  }
}

test "a plan only moves forward if it passes with the shop's blade" {
  rule = "a plan only moves forward if it passes with the shop's blade"
  expect refusal("ann", :student, stool(), stool(seat: 1001)) is none
  expect refusal("ann", :student, stool(seat: 1001), stool(:waiting, seat: 1001)) == rule
  expect refusal("ann", :student, stool(:waiting), stool(:waiting, seat: 1001)) == rule
  expect refusal("ann", :student, stool(blade: 1), stool(:waiting, blade: 1)) == rule
  expect refusal("iva", :admin, stool(signed(), blade: 1), stool(issued(), blade: 1)) == rule
}

test "a plan only moves forward with every part's grain right" {
  rule = "a plan only moves forward with every part's grain right"
  (grain, seat) = each((Grain.long_side, Mm.units(2999)), (Grain.short_side, Mm.units(3001)))
  layout = layout_of([rect(0, 0, 300, 300), rect(400, 0, seat, 300)], blade: 3.2, grain: grain)
  expect refusal("ann", :student, stool(), Plan { ..stool(), layout }) is none
  for (user_id, role, was, now) in [
    ("ann", Role.student, Stage.draft, Stage.waiting),
    ("bo", Role.student, Stage.waiting, checked()),
    ("iva", Role.instructor, checked(), signed()),
    ("iva", Role.instructor, signed(), issued()),
  ] {
    expect refusal(user_id, role, Plan { ..stool(was), layout }, Plan { ..stool(now), layout })
      == rule
  }
}

test "a plan only moves forward while the shop lists a sheet of its name and size" {
  rule = "a plan only moves forward while the shop lists its sheet"
  listed = stool().layout.sheet
  same = Sheet { ..listed, id: "removed", name: each("Ply", " Ply  ") }
  other = each(
    Sheet { ..listed, name: "ply" },
    Sheet { ..listed, length: 999.9 },
    Sheet { ..listed, width: 500.1 },
  )

  for (user_id, role, was, now) in [
    ("ann", Role.student, Stage.draft, Stage.waiting),
    ("bo", Role.student, Stage.waiting, checked()),
    ("iva", Role.instructor, checked(), signed()),
    ("iva", Role.instructor, signed(), issued()),
  ] {
    expect refusal(user_id, role, stool_on(same, stage: was), stool_on(same, stage: now)) is none
    expect refusal(user_id, role, stool_on(other, stage: was), stool_on(other, stage: now)) == rule
  }
}

test "only a classmate checks a plan, and never its author" {
  rule = "only a classmate checks a plan, and never its author"
  expect refusal("bo", :student, stool(:waiting), stool(checked())) is none
  expect refusal("ann", :student, stool(:waiting), stool(checked(each("ann", "bo")))) == rule
  expect refusal("ann", :student, none, stool(checked())) == rule
  expect refusal("cy", :student, stool(:waiting), stool(checked())) == rule
  expect refusal("bo", :student, stool(), stool(checked())) == rule
  expect refusal("cy", :student, stool(checked()), stool(checked("cy"))) == rule
  expect refusal("iva", :instructor, stool(:waiting), stool(checked("iva"))) == rule
}

test "only an instructor signs, after someone else has checked" {
  rule = "only an instructor signs, after someone else has checked"
  expect refusal("iva", :instructor, stool(checked()), stool(signed())) is none
  expect refusal("cy", :student, stool(checked()), stool(signed(each("cy", "iva")))) == rule
  expect refusal("iva", :instructor, stool(checked()), stool(signed("jo"))) == rule

  // A signature can't be saved without a check, so this has to make one up.
  expect refusal("iva", :instructor, stool(:waiting), stool(signed()))
    == "only a classmate checks a plan, and never its author"

  // Nor can a classmate's check come with a signature of their making.
  expect refusal("bo", :student, stool(:waiting), stool(signed("bo"))) == rule

  promoted = each("ann", "bo")
  expect refusal(promoted, :instructor, stool(checked()), stool(signed(promoted))) == rule
}

test "changing a layout cancels the check, the signature and the request for a check" {
  rule = "a plan with a new layout is a draft"
  stage = each(checked(), signed(), Stage.waiting, Stage.returned(stamp("iva")))
  expect refusal("ann", :student, stool(stage), stool(seat: 300.1)) is none
  expect refusal("ann", :student, stool(stage), stool(stage, seat: 300.1)) == rule
}

test "a check and a signature only stand under the title that they were given for" {
  rule = "a check only stands under the title that it was for"
  for stage in [Stage.draft, :waiting, :returned(stamp("iva"))] {
    expect refusal("ann", :student, stool(stage), Plan { ..stool(stage), title: "Bench" }) is none
  }

  for stage in [checked(), signed()] {
    expect refusal("ann", :student, stool(stage), Plan { ..stool(stage), title: "Bench" }) == rule
    expect refusal("ann", :student, stool(stage), Plan { ..stool(seat: 400), title: "Bench" })
      is none
  }
}

test "a new plan starts as a draft" {
  stage = each(Stage.waiting, Stage.returned(stamp("iva")), Stage.returned(stamp("ann")))
  expect refusal("ann", :student, none, stool(stage)) == "a plan with a new layout is a draft"
}

test "every change to a plan raises its revision" {
  before = holding(Plan { ..stool(), revision: 5 })
  changed = each(stool(seat: 400), stool(:waiting), Plan { ..stool(), title: "Bench" })
  revision = each(4, 5)
  expect rule_against("ann", :student, before, current => {
    current.plans.put("1", Plan { ..changed, revision })
  }) == "every change to a plan raises its revision"
}

test "only a signed plan gets a sheet, and then it never changes" {
  rule = "only a signed plan gets a sheet, and then it never changes"
  expect refusal("iva", :instructor, stool(signed()), stool(issued())) is none
  expect refusal("iva", :instructor, stool(checked()), stool(issued())) == rule
  expect refusal("ann", :student, stool(signed()), stool(issued("ann"))) == rule
  expect refusal("ann", :instructor, stool(signed()), stool(issued("ann"))) == rule
  expect refusal("iva", :instructor, stool(signed()), stool(issued("jo"))) == rule
  expect refusal("iva", :instructor, stool(issued()), stool(signed())) == rule
  expect refusal("ann", :student, stool(issued()), stool(seat: 400)) == rule
  expect refusal("ann", :student, stool(issued()), none) == rule
}

test "only its author or a reviewer sets a plan back" {
  rule = "only its author or a reviewer sets a plan back"
  expect refusal("cy", :student, stool(:waiting), stool(:returned(stamp("cy")))) is none
  expect refusal("iva", :instructor, stool(signed()), stool(:returned(stamp("iva")))) is none
  expect refusal("cy", :student, stool(:waiting), stool(:returned(stamp("iva")))) == rule

  undone = stool(each(Stage.draft, checked(), Stage.returned(stamp("cy"))))
  expect refusal("cy", :student, stool(signed()), undone) == rule
}

test "nobody returns their own plan, or one that hasn't been sent" {
  rule = "only its author or a reviewer sets a plan back"
  role = each(Role.student, Role.instructor)
  expect refusal("ann", role, stool(:waiting), stool(:returned(stamp("ann")))) == rule
  expect refusal("cy", role, stool(), stool(:returned(stamp("cy")))) == rule
}

test "a plan's history is never rewritten, and only goes with its plan" {
  rule = "a plan's history is never rewritten"
  var before = holding(stool())
  before.history.insert(("1", 2), line_by("iva", :returned("No.")))
  forged = line_by("iva", :signed)
  expect rule_against("ann", :student, before, current => current.history.put(("1", 2), forged))
    == rule
  expect rule_against("ann", :student, before, current => current.history.remove(("1", 2))) == rule
  expect rule_against("ann", :student, before, current => current.plans.remove("1"))
    == "a deleted plan's history goes with it"
  expect rule_against("ann", :student, before, current => {
    current.history.remove(("1", 2))
    current.plans.remove("1")
  }) is none
}

test "nobody gets a plan if they have 50 unfinished, but they can work on those" {
  count = each(49, 50, 60)
  var before = holding(stool(issued()))
  for number in 0..count { before.plans.insert("draft {number}", stool()) }
  expect rule_against("ann", :student, before, current => current.plans.put("2", stool()))
    == if count < 50 { none } else { some("nobody gets a plan if they have too many unfinished") }

  expect rule_against("ann", :student, before, current => {
    current.plans.put("draft 0", Plan { ..stool(seat: 400), revision: 2 })
    current.plans.remove("draft 1")
  }) is none

  expect rule_against("bo", :student, before, current => {
    current.plans.put("2", Plan { ..stool(), author_id: "bo" })
  }) is none
}

test "a plan with 200 lines of history isn't sent again" {
  count = each(199, 200)
  var before = holding(Plan { ..stool(), revision: 300 })
  for revision in 0..count {
    before.history.insert(("1", revision), line_by("ann", :submitted))
  }

  expect rule_against("ann", :student, before, current => {
    current.plans.put("1", Plan { ..stool(:waiting), revision: 301 })
    current.history.insert(("1", 301), line_by("ann", :submitted))
  }) == if count < 200 { none } else { some("a plan with a full history isn't sent again") }
}

// ## Lines of history

// A fair change to the stool, and who makes it.
data Move { user_id: Text, role: Role, was: Plan, now: Plan }

fn move(user_id: Str, was: Stage, now: Stage, seat: Mm = 300) -> Move {
  role = if user_id == "iva" { Role.instructor } else { Role.student }
  Move { user_id, role, was: stool(was), now: Plan { ..stool(now, seat: seat), revision: 2 } }
}

fn returning() -> Move { move("iva", checked(), :returned(stamp("iva"))) }

fn other_moves() -> List<Move> {
  [
    move("ann", :draft, :waiting),
    move("ann", :waiting, :draft),
    move("ann", :waiting, :draft, seat: 400),
    move("ann", signed(), :draft, seat: 400),
    move("bo", :waiting, checked()),
    move("iva", checked(), signed()),
    move("iva", signed(), issued()),
  ]
}

fn any_happening() -> Happening {
  each(
    Happening.submitted,
    :withdrawn,
    :checked,
    :returned("No."),
    :signed,
    :issued,
    :redrawn(:waiting),
    :redrawn(:signed),
    :passed("ann Smith", "ann Smith"),
  )
}

// The rule that a move breaks if it adds these lines, each under a revision.
fn Move.refusal_with(self, lines: [(Int, Private<Entry>)]) -> Text? {
  rule_against(@user_id, @role, holding(@was), current => {
    current.plans.put("1", @now)
    for (revision, line) in lines { current.history.insert(("1", revision), line) }
  })
}

test "a plan is only returned with a note, which its author can read" {
  rule = "a plan is only returned with a note"
  note = Entry { stamp: stamp("iva"), what: :returned("No.") }
  backdated = Entry { ..note, stamp: Stamp { ..stamp("iva"), at: Moment.epoch() - 1h } }
  expect returning().refusal_with([(2, Private("ann", note))]) is none
  expect returning().refusal_with([]) == rule
  expect returning().refusal_with([(2, line_by("iva", :signed))]) == rule
  expect returning().refusal_with([(2, line_by("jo", note.what))]) == rule
  expect returning().refusal_with([(2, Private("ann", backdated))]) == rule
  expect returning().refusal_with([(2, Private("bo", note))]) == rule
  expect returning().refusal_with([(3, Private("ann", note))]) == rule
}

test "an old note doesn't do for a new return" {
  var before = holding(returning().was)
  before.history.insert(("1", 2), line_by("iva", :returned("No.")))
  expect rule_against(
    "iva",
    :instructor,
    before,
    current => current.plans.put("1", returning().now),
  ) == "a plan is only returned with a note"
}

test "each change of stage has its own line, and no other" {
  rule = "a new line of history says what its writer has just done"
  what = any_happening()
  for fair in other_moves() {
    truth = happening(fair.was, fair.now)
    (line, true_line) = (line_by(fair.user_id, what), line_by(fair.user_id, truth))
    expect fair.refusal_with([]) == "a plan's history has each change of stage or author"
    expect fair.refusal_with([(2, line)]) == if what == truth { none } else { some(rule) }
    expect fair.refusal_with([(2, true_line), (3, line)]) == rule
  }
}

test "a stamp isn't backdated, and a check isn't dropped by asking for another" {
  rule = "a new line of history says what its writer has just done"
  backdated = Stamp { ..stamp("bo"), at: Moment.epoch() - 1h }
  expect refusal("bo", :student, stool(:waiting), stool(:checked(backdated))) == rule
  expect refusal("ann", :student, stool(each(checked(), signed())), stool(:waiting)) == rule
}

test "no line is added to a plan that nothing has happened to, or that doesn't exist" {
  rule = "a new line of history says what its writer has just done"
  line = line_by(each("bo", "iva"), any_happening())
  for stage in [Stage.draft, :waiting, :returned(stamp("bo")), checked(), signed(), issued()] {
    for key in [("1", 1), ("1", 2), ("2", 1)] {
      for (user_id, role) in [("bo", Role.student), ("iva", Role.instructor)] {
        expect rule_against(
          user_id,
          role,
          holding(stool(stage)),
          current => current.history.insert(key, line),
        ) == rule
      }
    }
  }
}

// ## Passing a plan on

fn passed(plan: Plan, taker: Str = "cy") -> Plan {
  Plan { ..plan, author_id: taker, former_author_ids: plan.former_author_ids + [plan.author_id] }
}

test "only an instructor passes a plan on, and never one that has had its sheet" {
  rule = "only an instructor passes a plan on, between two other people"
  plan = stool(each(Stage.draft, Stage.returned(stamp("bo")), Stage.waiting, checked(), signed()))
  expect refusal("iva", :instructor, plan, passed(plan)) is none
  for student in ["ann", "bo", "cy"] {
    expect refusal(student, :student, plan, passed(plan)) == rule
  }

  for party in ["ann", "cy"] {
    expect refusal(party, :instructor, plan, passed(plan)) == rule
  }

  expect refusal("iva", :instructor, stool(issued()), passed(stool(issued())))
    == "only a signed plan gets a sheet, and then it never changes"
}

test "a plan is passed on with its title, layout and stage" {
  for redrawn in [stool(seat: 400), Plan { ..stool(), title: "Bench" }] {
    expect refusal("iva", :instructor, stool(), passed(redrawn))
      == "only its author draws, sends or deletes a plan"
  }

  for stage in [Stage.draft, checked(), issued()] {
    expect refusal("iva", :instructor, stool(signed()), passed(stool(stage)))
      == "a plan is passed on with its title, layout and stage"
  }
}

test "a plan remembers its former authors" {
  rule = "a plan remembers its former authors"
  cys = passed(stool())
  expect refusal("iva", :instructor, cys, passed(cys, taker: "ann")) is none
  expect refusal("iva", :instructor, stool(), Plan { ..cys, former_author_ids: [] }) == rule
  expect refusal("iva", :instructor, cys, Plan {
    ..passed(cys, taker: "bo"),
    former_author_ids: ["cy"],
  }) == rule

  expect refusal("cy", :student, cys, Plan { ..cys, former_author_ids: [] }) == rule
}

test "a copy remembers its original's former authors" {
  rule = "a copy remembers its original's former authors"
  cys = passed(stool())
  for (made, is_fair) in [
    (cys, true),
    (Plan { ..cys, former_author_ids: [] }, false),
    (Plan { ..cys, former_author_ids: ["bo"], title: "Bench" }, false),
    (Plan { ..stool(seat: 400), author_id: "cy" }, true),
  ] {
    expect rule_against("cy", :student, holding(cys), current => current.plans.put("2", made))
      == if is_fair { none } else { some(rule) }
  }
}

test "a plan isn't passed to its checker or signer, or checked or signed by a former author" {
  rule = "no author of a plan, past or present, vouches for it"
  for (stage, taker) in [(checked(), "bo"), (signed(), "bo"), (signed("cy"), "cy")] {
    expect refusal("iva", :instructor, stool(stage), passed(stool(stage), taker: taker)) == rule
  }

  for (user_id, expected) in [("ann", some(rule)), ("iva", none)] {
    expect refusal(user_id, :student, passed(stool(:waiting)), passed(stool(checked(user_id))))
      == expected
    expect refusal(user_id, :instructor, passed(stool(checked())), passed(stool(signed(user_id))))
      == expected
  }
}

test "a pass has its own line, with both students' names" {
  rule = "a new line of history says what its writer has just done"
  passing = Move {
    user_id: "iva",
    role: :instructor,
    was: stool(signed()),
    now: Plan { ..passed(stool(signed())), revision: 2 },
  }

  expect passing.refusal_with([]) == "a plan's history has each change of stage or author"
  for what in [any_happening(), :passed("bo Smith", "cy Smith"), :passed("cy Smith", "ann Smith")] {
    expect passing.refusal_with([(2, line_by("iva", what, owner: "cy"))]) == rule
  }
}

test "nobody is passed a plan if they have 50 unfinished" {
  count = each(49, 50)
  var before = holding(stool())
  for number in 0..count { before.plans.insert("draft {number}", passed(stool())) }
  expect rule_against("iva", :instructor, before, current => {
    current.plans.put("1", Plan { ..passed(stool()), revision: 2 })
    current.history.insert(("1", 2), line_by("iva", :passed("ann Smith", "cy Smith"), owner: "cy"))
  }) == if count < 50 { none } else { some("nobody gets a plan if they have too many unfinished") }
}

// ## Names on stamps

fn misnamed(user_id: Str) -> Stamp {
  Stamp { ..stamp(user_id), name: if each(true, false) { "cy Smith" } else { none } }
}

test "a new stamp and its line have the name that their maker has now" {
  wrong = misnamed("bo")
  checking = move("bo", :waiting, :checked(wrong))
  expect checking.refusal_with([(2, line_by("bo", :checked))])
    == "a new line of history says what its writer has just done"
  expect checking.refusal_with([(2, Private("ann", Entry { stamp: wrong, what: :checked }))])
    == "a plan's history has each change of stage or author"
}

test "a check or a signature doesn't get another name as its plan moves on" {
  expect refusal("iva", :instructor, stool(checked()), stool(:signed(misnamed("bo"), stamp("iva"))))
    == "only a classmate checks a plan, and never its author"

  handed_out = stool(:issued(stamp("bo"), misnamed("iva"), stamp("iva")))
  expect refusal("iva", :instructor, stool(signed()), handed_out)
    == "only an instructor signs, after someone else has checked"
}

test "the name on an old stamp is the one that it showed, and never changes" {
  rule = "the name on an old stamp never changes"
  var before = holding(none)
  expect rule_against("", :student, before, current => current.old_names.put("bo", "bo Smith"))
    is none
  expect rule_against("", :student, before, current => current.old_names.put("bo", "Cy")) == rule

  before.old_names.insert("bo", "Bo")
  expect rule_against("iva", :admin, before, current => current.old_names.put("bo", "bo Smith"))
    == rule
  expect rule_against("iva", :admin, before, current => current.old_names.remove("bo")) == rule
}
