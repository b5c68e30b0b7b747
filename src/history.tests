import server/saved_state
import server/scenarios
import ../share/samples { layout_of }
import ./helpers { Class, history_for, joined, redraw }
import ./main { play }
import ./saved_plan { Stamp }
import ./sign_off
import ./plans

with scenarios

test "a returned plan needs a new check, and its note is only for its author and the instructor" {
  play(() => {
    class = Class()
    id = class.plan_that_is(:checked)
    class.iva.send(Server.sign_off.send_back(class.seen(id), "Mind the grain."))
    expect class.ann.send(Server.plans.get(id)).check is none
    class.ann.send(Server.sign_off.submit(class.seen(id)))

    whole = history_for(class.ann, id)
    expect whole
      == ["ann submitted", "bo checked", `iva returned("Mind the grain.")`, "ann submitted"]
    expect history_for(class.iva, id) == whole
    expect history_for(class.bo, id) == ["bo checked"]
    expect history_for(joined("cy"), id).is_empty()
  })
}

test "the history says when a change cancelled something, and leaves out work on a draft" {
  play(() => {
    class = Class()
    id = class.plan_that_is(:signed)
    redraw(class.ann, id, sketch => { sketch.parts[0].width = 250 })
    redraw(class.ann, id, sketch => { sketch.parts[0].width = 200 })
    expect history_for(class.ann, id)
      == ["ann submitted", "bo checked", "iva signed", "ann redrawn(signed)"]
  })
}

test "a plan can't be returned without a note" {
  play(() => {
    class = Class()
    id = class.plan_that_is(:checked)
    revision = class.seen(id).value.revision
    for (note, status) in [(" ", 400), ("Too thin.", 200)] {
      call = "\{\"seen\":\{\"id\":\"{id}\",\"revision\":{revision}},\"note\":\"{note}\"}"
      expect class.iva.post("/_calls/sign_off/send_back", call).status() == status
    }
  })
}

test "a note is for whoever is its plan's author now, and not for the owner of its row" {
  stamp = Stamp { user_id: "bo", name: "Bo", at: Moment.epoch() }
  var db = State {}
  db.plans.insert("1", Plan {
    author_id: "cy",
    title: "Stool",
    layout: layout_of([]),
    changed_at: stamp.at,
  })

  db.history.insert(("1", 1), Private("ann", Entry { stamp, what: :returned("No.") }))
  for (user_id, may_read) in [("ann", false), ("bo", true), ("cy", true), ("di", false)] {
    actor = access.writer(saved_state.fake_tx(user_id, stamp.at))
    expect (access.read_entry(db, actor, "1", 1) is not none) == may_read
  }
}
