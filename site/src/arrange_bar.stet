// The editor's Arrange button, and the Undo that goes with it.
import editing { Draft }
import icons { Icon }
import ../../share/designs { DesignPart, DesignParts, sides_of }
import ../../share/layouts { Layout, Part, Parts, Sheet, letter, max_parts }
import ../../share/lengths { BladeWidth }
import ../../src/plans { Design }
import ./arranging
import ./packing
import ./typed_parts { sized_part }

type Refusal { reason: Text }

// `sheet` is none if the one that was chosen has been taken off the list.
pub view ArrangeBar(edit draft: Draft<Design>, sheet: Sheet?, blade: BladeWidth) {
  var report = ""
  var is_refused = false

  // Whole rows are kept, so that Undo also brings back what was blank or made no sense.
  var before_move: Draft<DesignParts>? = none
  var after_press: Draft<Design>? = none

  task forget_at_next_edit {
    restart on @draft

    if @after_press != @draft {
      @before_move = none
      @report = ""
    }
  }

  task forget_old_report {
    restart on sheet, blade

    @report = ""
  }

  fn arrange() {
    @after_press = @draft
    layout = arranged(@draft.parts, sheet, blade) catch refusal {
      @report = "{refusal.reason} Nothing was moved."
      @is_refused = true
      return
    }

    before = copy @draft.parts
    for position, part in layout.parts { move(edit @draft.parts[position], part) }
    if @draft.parts != before { @before_move = before }
    @after_press = @draft
    (from_top, from_left) = packing.reach(layout.rects())
    @report = "The parts reach {from_top} mm from the top and {from_left} mm from the left."
    @is_refused = false
  }

  <div class="row" tabindex="-1">
    <button type="button" on.click={arrange()}>
      <Icon name={icons.wand_sparkles}/>"Arrange"
    </button>
    if @before_move is some(rows) {
      <button type="button" class="ghost" on.click={@draft.parts = rows}>
        <Icon name={icons.undo_2}/>"Undo"
      </button>
    }
    <span class="arrange-report {if @is_refused { "danger" } else { "muted" }}" role="status">
      {@report}
    </span>
  </div>
}

// A field that's already right isn't touched, so that it doesn't count as a move.
fn move(edit row: Draft<DesignPart>, part: Part) {
  size = sides_of(part)
  if row.size.value() != size { row.size.set(size) }
  if row.x.value() != part.x { row.x.set(part.x) }
  if row.y.value() != part.y { row.y.set(part.y) }
}

fn arranged(rows: Draft<DesignParts>, chosen: Sheet?, blade: BladeWidth) -> Layout {
  sheet = chosen else fail Refusal { reason: "Choose a sheet first." }
  if rows.is_empty() { fail Refusal { reason: "Add a part first." } }
  var sized = List<Part>(), unsized = List<Int>()
  for position, row in rows {
    if sized_part(row) is some(part) { sized.push(part) } else { unsized.push(position) }
  }

  if not unsized.is_empty() {
    fail Refusal {
      reason: "Enter a length and a width of 1 to 5000 mm for {names(unsized, rows)}.",
    }
  }

  parts = Parts.of(sized) else fail Refusal { reason: "A plan can have up to {max_parts} parts." }
  reason: Text = match arranging.arrange(Layout { sheet, blade, parts }) {
    :arranged(layout) => return layout
    :too_large(positions) =>
      "{names(positions, rows)} can't fit on this sheet with the grain right, even alone."
    :cannot_fit => "These parts can't fit on this sheet with a {blade} mm blade."
    :not_found => "Arrange couldn't find a layout for these parts, though there may be one."
  }

  fail Refusal { reason }
}

// Gives "A (Side), C (Shelf)".
fn names(positions: [Int], rows: Draft<DesignParts>) -> Text {
  named = positions.map(position => {
    if rows[position].name.value() is some(name) {
      "{letter(position)} ({name})"
    } else {
      letter(position)
    }
  })

  named.join(", ")
}
