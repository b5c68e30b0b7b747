import server/scenarios { TestClient }
import ../share/geometry { Rect }
import ../share/layouts { Parts }
import ../share/samples { parts_at, rect }
import ./account { joined, signed_in }
import ./main { play }
import ./sign_off

with scenarios

// Two parts in a row, with just room for the shop's 3.2 mm blade between them.
pub fn two_shelves() -> List<Rect> { [rect(0, 0, 800, 300), rect(803.2, 0, 600, 300)] }

// Creates a plan on a full sheet, and returns its id.
pub fn drawn(author: TestClient, title: Title = "Shelves", rects: [Rect] = two_shelves()) -> Text {
  id = author.send(Server.plans.create(title, "full"))
  redraw(author, id, design => { design.parts = parts_at(rects) })
  id
}

// A design with a layout's parts, which are easier for a test to make and to change.
pub data Sketch { title: Title, sheet_id: Text, parts: Parts }

pub fn Sketch.design(self) -> Design {
  Design { title: @title, sheet_id: @sheet_id, parts: design_parts(@parts) }
}

pub fn sketch_of(author: TestClient, id: Str) -> Sketch {
  plan = author.send(Server.plans.get(id))
  Sketch { title: plan.title, sheet_id: plan.layout.sheet.id, parts: plan.layout.parts }
}

pub fn design_of(author: TestClient, id: Str) -> Design { sketch_of(author, id).design() }

pub fn redraw(author: TestClient, id: Str, change: fn(edit Sketch)) {
  saved = sketch_of(author, id)
  var changed = copy saved
  change(edit changed)
  blade = author.send(Server.shop.setup()).blade
  _ = author.send(Server.plans.save(id, blade, Edit.of(saved.design(), changed.design())))
}

pub fn seen_by(person: TestClient, id: Str) -> Seen<Version> {
  Seen.of(person.send(Server.plans.get(id)).version)
}

test "a plan takes its sheet and its blade from the shop" {
  play(() => {
    ann = joined("ann")
    layout = ann.send(Server.plans.get(drawn(ann))).layout
    expect layout.sheet.rect() == rect(0, 0, 2440, 1220) and layout.blade == 3.2
    expect layout.rects() == two_shelves()
    expect ann.send(Server.plans.create("Barn", "huge")) fails e
      and e.message.contains("Choose another")
  })
}

test "a plan and its copy keep a sheet that the shop stops listing, and no other plan can take it" {
  play(() => {
    (ann, admin) = (joined("ann"), signed_in("admin"))
    id = drawn(ann)
    admin.send(Server.shop.add_sheet("Half", 1220, 1220))
    admin.send(Server.shop.remove_sheet("full"))
    redraw(ann, id, design => { design.parts[0].width = 250 })
    expect ann.send(Server.plans.get(id)).layout.sheet.length == 2440

    copy_id = ann.send(Server.plans.duplicate(id))
    expect ann.send(Server.sign_off.submit(seen_by(ann, copy_id))) fails e
      and e.message.contains("on hold")
    expect ann.send(Server.plans.get(copy_id)).layout.sheet.length == 2440

    half = ann.send(Server.shop.setup()).sheets[0].id
    redraw(ann, id, design => { design.sheet_id = half })
    expect redraw(ann, id, design => { design.sheet_id = "full" }) fails e
      and e.message.contains("Choose another")
  })
}

test "a draft is hidden from classmates, and an instructor can see it but not change it" {
  play(() => {
    (ann, bo, admin) = (joined("ann"), joined("bo"), signed_in("admin"))
    id = drawn(ann)
    expect bo.send(Server.plans.get(id)) fails e and e.kind is :not_found
    expect admin.send(Server.plans.get(id)).actions.is_empty()

    design = design_of(ann, id)
    for (other, kind) in [
      (bo, calls.CallErrorKind.not_found),
      (admin, calls.CallErrorKind.forbidden),
    ] {
      expect other.send(Server.plans.save(id, 3.2, Edit.of(design, design))) fails e
        and e.kind == kind
      expect other.send(Server.plans.duplicate(id)) fails e and e.kind == kind
      expect other.send(Server.plans.delete(seen_by(ann, id))) fails e and e.kind == kind
    }
  })
}

test "a screen that's out of date can't overwrite or delete a newer drawing" {
  play(() => {
    ann = joined("ann")
    id = drawn(ann)
    (seen, design) = (seen_by(ann, id), design_of(ann, id))
    redraw(ann, id, newer => { newer.parts[0].width = 250 })
    emptying = Edit.of(design, Design { ..design, parts: [] })
    expect ann.send(Server.plans.save(id, 3.2, emptying)) fails e and e.code == "changed_elsewhere"
    expect ann.send(Server.plans.delete(seen)) fails e and e.code == "changed_elsewhere"
  })
}
