// Where a student types in their parts, and sees at once whether they can be sawn.
import drafts
import editing { Draft }
import router
import ../../share/designs { design_parts }
import ../../share/layouts { Layout, Part, Sheet, max_parts }
import ../../share/statuses { Status }
import ../../src/history
import ../../src/plans { Design, ShownPlan }
import ../../src/shop { Setup }
import ./arrange_bar { ArrangeBar }
import ./drag_board { DragBoard }
import ./drawing { Drawing }
import ./history_views { OpenNote }
import ./layout { Field, Shell }
import ./part_rows { PartRows }
import ./typed_parts { drawable_parts }
import ./verdict_views { VerdictBanner }

view EditorScreen(id: Text) at "/plans/{id}/edit" in Shell {
  live plan = await Server.plans.get(id)
  live entries = await Server.history.of_plan(id)
  live setup = await Server.shop.setup()

  <title>"Edit {@plan.title}"</title>
  <main class="flow">
    if @plan.actions.has(:redraw) {
      <OpenNote entries={@entries}/>
      <Editor plan={@plan} setup={@setup}/>
    } else {
      <h1>"You can't change this plan"</h1>
      <a href="/plans/{id}">"Back to the plan"</a>
    }
  </main>
}

view Editor(plan: ShownPlan, setup: Setup) {
  live id = plan.version.id
  var draft = Draft.of(Design {
    title: plan.title,
    sheet_id: plan.layout.sheet.id,
    parts: design_parts(plan.layout.parts),
  })

  var selected: Int? = none

  live own_sheet = plan.layout.sheet
  live sheets = sheet_choices(setup, @own_sheet)

  // An instructor may remove a sheet just after it's chosen.
  live chosen_sheet = @sheets.first_where(sheet => sheet.id == @draft.sheet_id.text())
  live preview = Layout {
    sheet: @own_sheet.after_choosing(@chosen_sheet else @own_sheet),
    blade: setup.blade,
    parts: drawable_parts(@draft.parts),
  }

  live is_whole = @chosen_sheet is not none and @preview.parts.size == @draft.parts.size
  live stays_on_hold = @chosen_sheet == @own_sheet and not @own_sheet.is_listed_in(setup.sheets)
  live lettering = @draft.parts.filter_map(row => row.id.value())

  fn move(part: Part) {
    row = @draft.parts.find_where(it => it.id.value() == part.id) else return
    @draft.parts[row].x.set(part.x)
    @draft.parts[row].y.set(part.y)
  }

  <form
    class="editor"
    edits={edit @draft}
    key={@id}
    on.submit={
      await Server.plans.save(@id, @preview.blade, form)
      router.push("/plans/{@id}")
    }
  >
    <header class="row">
      <hgroup>
        <h1>"Lay out the sheet"</h1>
        // The warning takes the hint's place, so that it doesn't move the drawing during a drag.
        if @preview != plan.layout and cost_of_change(plan.status) is some(cost) {
          <p role="alert">
            <strong class="danger">"Saving this layout will cancel {cost}."</strong>
          </p>
        } else {
          <p>"Everything is in millimetres. Leave {setup.blade} mm between parts for the blade."</p>
        }
      </hgroup>
      <div class="row end">
        <button
          type="button"
          class="ghost"
          on.click={
            form.reset()
            router.push("/plans/{@id}")
          }
        >
          "Cancel"
        </button>
        <button class="primary">"Save plan"</button>
      </div>
    </header>
    <div class="preview stack">
      <div class="card stack">
        <DragBoard layout={@preview} on.pick={@selected = value} on.move={move(value)}>
          <Drawing
            layout={@preview}
            selected={@selected}
            all_ids={@lettering}
            is_whole={@is_whole}
          />
        </DragBoard>
        <small class="muted">
          "You can also drag a part. It snaps a blade's width from its neighbors."
        </small>
        <ArrangeBar draft={edit @draft} sheet={@chosen_sheet} blade={setup.blade}/>
      </div>
      if @is_whole {
        <VerdictBanner layout={@preview} is_outdated={@stays_on_hold}/>
      } else if @chosen_sheet is none {
        <p class="alert" role="status">"The shop no longer has that sheet. Choose another."</p>
      } else if @draft.parts.size > max_parts {
        <p class="alert" role="status">
          "There are {@draft.parts.size} parts, and a plan can have up to {max_parts}. Remove some first."
        </p>
      } else {
        <p class="alert" role="status">
          "Give every part a size and a position, to see whether the plan passes."
        </p>
      }
    </div>
    <div class="stack">
      <div class="fields">
        <Field label="Title" value={edit @draft.title} required/>
        <label>
          "Sheet"
          <select value={edit @draft.sheet_id}>
            for sheet in @sheets { <option value={sheet.id}>{sheet.description()}</option> }
          </select>
        </label>
      </div>
      if @stays_on_hold {
        <p class="alert warning" role="status">
          "The shop no longer lists this plan's sheet, {@own_sheet.description()} mm. It's on hold until you choose another sheet."
        </p>
      }
      <PartRows
        draft={edit @draft}
        preview={@preview}
        saved={plan.layout.parts}
        selected={edit @selected}
      />
      <drafts.Autosave name="layout"/>
    </div>
  </form>
}

// A plan may stay on its own sheet, even if the shop no longer lists that. If it has been added
// again, it's still only offered once.
fn sheet_choices(setup: Setup, own: Sheet) -> List<Sheet> {
  if setup.sheets.has(own) { return setup.sheets }
  setup.sheets.filter(sheet => not sheet.is_same_as(own)) + [own]
}

table cost_of_change(status: Status) -> Str? {
  :waiting => "your request for a check"
  :checked => "the check"
  :signed  => "both the check and the signature"
  else     => none
}
