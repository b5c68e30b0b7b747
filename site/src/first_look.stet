// Keeps a reviewer from putting their name to a plan that has changed since they opened it.
//
// `calls.deciding_on` isn't enough for that. A new layout makes a plan a draft, which takes away
// an instructor's buttons and a classmate's whole screen, and they come back as if they were new.
import router
import ../../share/layouts { Layout }
import ../../src/plans { ShownPlan }

data Look { id: Text, title: Text, layout: Layout }

fn Look.new(plan: ShownPlan) -> Look {
  Look { id: plan.version.id, title: plan.title, layout: plan.layout }
}

// This is outside the view, so that it lasts while the error page is in the screen's place.
var last_look: Look? = none

// Someone who leaves a plan and opens it again is taking a new look.
task forget_on_leaving {
  restart on router.segments()

  if @last_look is some(look) and router.segments() != ["plans", look.id] { @last_look = none }
}

// Draws its children, unless the plan has changed since it was opened and they would approve it.
pub view UnlessChanged(plan: ShownPlan, children: view()) {
  live has_changed = @last_look is some(look) and look.id == plan.version.id and look != Look(plan)

  task take_first_look {
    if @last_look?.id != plan.version.id { @last_look = Look(plan) }
  }

  if @has_changed and plan.actions.any(action => action is :check | :sign | :hand_out) {
    <p class="alert warning" role="alert">
      "This plan has changed since you opened it. Look it over again first."
    </p>
    <button on.click={@last_look = Look(plan)}>"I've looked it over again"</button>
  } else {
    children()
  }
}
