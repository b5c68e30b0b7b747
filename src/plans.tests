import server/scenarios
import ../share/samples { rect }
import ./helpers { design_of, drawn, joined, redraw, seen_by, signed_in, two_shelves }
import ./main { play }
import ./sign_off

with scenarios

test "a plan takes its sheet and its blade from the shop" {
  play(() => {
    ann = joined("ann")
    layout = ann.send(Server.plans.get(drawn(ann))).layout
    expect layout.sheet.rect() == rect(0, 0, 2440, 1220) and layout.blade == 3.2
    expect layout.rects() == two_shelves()
    expect ann.send(Server.plans.create("Barn", "huge")) fails e
      and e.message.contains("Choose another")
  })
}

test "a plan and its copy keep a sheet that the shop stops listing, and no other plan can take it" {
  play(() => {
    (ann, admin) = (joined("ann"), signed_in("admin"))
    id = drawn(ann)
    admin.send(Server.shop.add_sheet("Half", 1220, 1220))
    admin.send(Server.shop.remove_sheet("full"))
    redraw(ann, id, sketch => { sketch.parts[0].width = 250 })
    expect ann.send(Server.plans.get(id)).layout.sheet.length == 2440

    copy_id = ann.send(Server.plans.duplicate(id))
    expect ann.send(Server.sign_off.submit(seen_by(ann, copy_id))) fails e
      and e.message.contains("on hold")
    expect ann.send(Server.plans.get(copy_id)).layout.sheet.length == 2440

    half = ann.send(Server.shop.setup()).sheets[0].id
    redraw(ann, id, sketch => { sketch.sheet_id = half })
    expect redraw(ann, id, sketch => { sketch.sheet_id = "full" }) fails e
      and e.message.contains("Choose another")
  })
}

test "a draft is hidden from classmates, and an instructor can see it but not change it" {
  play(() => {
    (ann, bo, admin) = (joined("ann"), joined("bo"), signed_in("admin"))
    id = drawn(ann)
    expect bo.send(Server.plans.get(id)) fails e and e.kind is :not_found
    expect admin.send(Server.plans.get(id)).actions.is_empty()

    design = design_of(ann, id)
    for (other, kind) in [
      (bo, calls.CallErrorKind.not_found),
      (admin, calls.CallErrorKind.forbidden),
    ] {
      expect other.send(Server.plans.save(id, 3.2, Edit.of(design, design))) fails e
        and e.kind == kind
      expect other.send(Server.plans.duplicate(id)) fails e and e.kind == kind
      expect other.send(Server.plans.delete(seen_by(ann, id))) fails e and e.kind == kind
    }
  })
}

test "a screen that's out of date can't overwrite or delete a newer drawing" {
  play(() => {
    ann = joined("ann")
    id = drawn(ann)
    (seen, design) = (seen_by(ann, id), design_of(ann, id))
    redraw(ann, id, sketch => { sketch.parts[0].width = 250 })
    emptying = Edit.of(design, Design { ..design, parts: [] })
    expect ann.send(Server.plans.save(id, 3.2, emptying)) fails e and e.code == "changed_elsewhere"
    expect ann.send(Server.plans.delete(seen)) fails e and e.code == "changed_elsewhere"
  })
}
