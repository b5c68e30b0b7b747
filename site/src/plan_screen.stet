// One plan: its drawing, its cuts, its parts and its sign-off.
import calls
import icons { Icon }
import router
import extra/zoomable { Zoomable }
import widgets/dialog
import widgets/menus
import ../../share/cut_list
import ../../share/layouts { Layout }
import ../../src/history
import ../../src/passing { Offer }
import ../../src/plans { ShownPlan }
import ./drawing { Drawing }
import ./history_views { History, OpenNote }
import ./layout { Shell }
import ./parts_table { PartsTable }
import ./pass_button { PassButton }
import ./sign_off_card { SignOffCard }
import ./verdict_views { CutList, Stepper, VerdictBanner }

view PlanScreen(id: Text) at "/plans/{id}" in Shell {
  live plan = await Server.plans.get(id)
  live entries = await Server.history.of_plan(id)
  live offer = await Server.passing.offer(id)

  <title>{@plan.title}</title>
  <main class="flow">
    <header>
      <hgroup>
        <h1>{@plan.title}</h1>
        <p>
          "{@plan.author} · {@plan.layout.sheet.description()} mm · {@plan.layout.blade} mm blade"
        </p>
      </hgroup>
      <Toolbar plan={@plan} offer={@offer}/>
    </header>
    <BladeWarning plan={@plan}/>
    if @plan.is_mine { <OpenNote entries={@entries}/> }
    <div class="plan">
      <Workings
        layout={@plan.layout}
        is_outdated={@plan.hold is not none or @plan.changed_blade is not none}
        key={@plan.version.revision}
      />
      <aside class="stack"><SignOffCard plan={@plan}/><History entries={@entries}/></aside>
    </div>
  </main>
}

// This goes above the drawing, so that it's on the first page of a printout.
view BladeWarning(plan: ShownPlan) {
  blade = plan.changed_blade else return

  <div class="alert danger" role="alert">
    <Icon name={icons.triangle_alert}/>
    <p>
      "This plan allows for a {plan.layout.blade} mm blade, but the shop's is now {blade} mm. If the sheet isn't cut yet, see the instructor before cutting."
    </p>
  </div>
}

view Toolbar(plan: ShownPlan, offer: Offer) {
  live id = plan.version.id
  live decision = calls.deciding_on(plan.version)

  action duplicate() {
    skip if running

    copy_id = await Server.plans.duplicate(@id)
    router.push("/plans/{copy_id}")
  }

  action delete() {
    skip if running

    if await dialog.confirm(
      "Delete “{plan.title}”?",
      detail: "This can't be undone.",
      accept: "Delete plan",
      is_destructive: true,
    ) {
      await Server.plans.delete(@decision.seen)
      router.replace("/")
    }
  }

  <div class="row screen-only">
    if plan.actions.has(:redraw) {
      <a class="button" href="/plans/{@id}/edit"><Icon name={icons.pencil}/>"Edit layout"</a>
    }
    <PassButton plan={plan} offer={offer}/>
    <button on.click={Window.print()}><Icon name={icons.printer}/>"Print"</button>
    if plan.actions.has(:duplicate) {
      <menus.Menu class="icon" aria-label="More">
        view label() { <Icon name={icons.ellipsis}/> }
        <menus.MenuItem on.click={duplicate()}>"Make a copy"</menus.MenuItem>
        if plan.actions.has(:delete) {
          <menus.MenuItem on.click={delete()}>"Delete"</menus.MenuItem>
        }
      </menus.Menu>
    }
  </div>
}

view Workings(layout: Layout, is_outdated: Bool) {
  live steps = cut_list.assess(layout).steps
  var current_cut: Int? = none

  <div class="picture stack">
    <VerdictBanner layout={layout} is_outdated={is_outdated}/>
    <div class="card stack">
      if not @steps.is_empty() { <Stepper steps={@steps} current={edit @current_cut}/> }
      <Zoomable label="Drawing"><Drawing layout={layout} current_cut={@current_cut}/></Zoomable>
    </div>
  </div>
  <div class="lists">
    if not @steps.is_empty() {
      <div class="stack">
        <h2>"Cuts, in order"</h2><CutList steps={@steps} current={edit @current_cut}/>
      </div>
    }
    if not layout.parts.is_empty() {
      <div class="stack"><h2>"Parts"</h2><PartsTable parts={layout.parts}/></div>
    }
  </div>
}
