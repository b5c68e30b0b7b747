// The first screen has someone's own plans, and those that are waiting for them.
import icons { Icon }
import router
import widgets/dialog
import ../../share/layouts { Sheet }
import ../../src/account
import ../../src/plans
import ../../src/shop
import ../../src/workbench
import ./layout { Field, Shell }
import ./plan_cards { Shelf }

view HomeScreen() at "/" in Shell {
  live me = await Server.account.me()
  live bench = await Server.workbench.get()
  live to_check = await Server.workbench.to_check()
  live setup = await Server.shop.setup()
  var is_adding = false

  <main class="flow">
    <header>
      <hgroup>
        <h1>"Workbench"</h1>
        <p>"A plan is drawn, checked by a classmate and signed before it gets a sheet."</p>
      </hgroup>
      <button class.primary={not @me.is_instructor} on.click={@is_adding = true}>
        <Icon name={icons.plus}/>"New plan"
      </button>
    </header>
    if @me.is_instructor {
      <Shelf
        id="to-sign"
        title="Waiting for your signature"
        cards={@bench.to_sign}
        empty="Plans come here once a classmate has checked them."
      />
      <Shelf
        id="to-hand-out"
        title="Ready for a sheet"
        cards={@bench.to_hand_out}
        empty="Signed plans wait here until you hand out their plywood."
      />
      if not @bench.own.is_empty() { <Shelf id="own" title="Your plans" cards={@bench.own}/> }
    } else {
      <Shelf
        id="own"
        title="Your plans"
        cards={@bench.own}
        empty="Press New plan to lay out your first sheet."
      />
      <Shelf
        id="to-check"
        title="Classmates who need a check"
        cards={@to_check}
        empty="Nobody is waiting for you right now."
      />
    }
    if @is_adding {
      <NewPlanDialog sheets={@setup.sheets} on.close={@is_adding = false}/>
    }
  </main>
}

view NewPlanDialog(sheets: List<Sheet>, on.close) {
  <dialog.Dialog aria-label="Start a plan" on.close={on.close()}>
    <form
      on.submit={
        id = await Server.plans.create(form)
        router.push("/plans/{id}/edit")
      }
    >
      <h2>"Start a plan"</h2>
      <Field label="What are you making?" name="title" placeholder="Bookcase" required autofocus/>
      <label>
        "Sheet"
        <select name="sheet_id">
          for sheet in sheets { <option value={sheet.id}>{sheet.description()}</option> }
        </select>
      </label>
      <footer>
        <button type="button" on.click={on.close()}>"Cancel"</button>
        <button class="primary">"Start drawing"</button>
      </footer>
    </form>
  </dialog.Dialog>
}
