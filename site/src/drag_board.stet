// The editor's drawing, on which parts can be dragged.
import ../../share/layouts { Layout, Part }
import ./paper { Paper, Point }
import ./placing

// A part as it was when it was picked up, and which pointer did that, and where.
data Grip { part: Part, pointer_id: Int, from: Point, has_moved: Bool = false }

pub view DragBoard(layout: Layout, on.pick: Int?, on.move: Part, children: view()) {
  live page = Paper(layout.sheet)
  var grip: Grip? = none
  var pointers_down = Set<Int>()

  fn pick_up(pointer: PointerEvent) {
    if pointer.button != 0 { return }
    _ = @pointers_down.add(pointer.id)

    // Two fingers aren't a drag. Nothing is picked up again until they've all lifted.
    if @pointers_down.size > 1 {
      if @grip is some(held) and held.has_moved { on.move(held.part) }
      @grip = none
      return
    }

    from = point_under(pointer, @page)
    found = layout.parts.last_where(part => covers(part, from))
    @grip = found.map(part => Grip { part, pointer_id: pointer.id, from })
    on.pick(found?.id)
  }

  fn drag(pointer: PointerEvent) {
    held = @grip else return
    if pointer.id != held.pointer_id { return }
    to = point_under(pointer, @page)
    shift = Point { x: to.x - held.from.x, y: to.y - held.from.y }

    // A shaky click mustn't move a part that was placed by typing.
    if not held.has_moved and max(shift.x.abs(), shift.y.abs()) < @page.unit / 2.0 { return }
    @grip = Grip { ..held, has_moved: true }
    on.move(placing.dragged(layout, held.part, shift))
  }

  fn let_go(pointer: PointerEvent) {
    _ = @pointers_down.swap_remove(pointer.id)
    if @grip?.pointer_id == pointer.id { @grip = none }
  }

  <div
    class="drag-board"
    on.pointerdown={pick_up(event)}
    on.pointermove={drag(event)}
    on.pointerup={let_go(event)}
    on.pointercancel={let_go(event)}
  >
    children()
  </div>
}

fn point_under(pointer: PointerEvent, page: Paper) -> Point {
  scale = page.width / pointer.width
  Point { x: page.left + pointer.x * scale, y: page.top + pointer.y * scale }
}

fn covers(part: Part, point: Point) -> Bool {
  place = part.rect()
  F64(place.left) <= point.x <= F64(place.right) and F64(place.top) <= point.y <= F64(place.bottom)
}
