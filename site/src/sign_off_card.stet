// Shows how far a plan has got, with the buttons for whatever this person may do next.
import calls
import icons { Icon }
import locale
import widgets/dialog
import ../../share/statuses { Status }
import ../../share/verdicts { passes }
import ../../src/plans { ShownPlan, ShownStamp }
import ../../src/sign_off
import ./first_look { UnlessChanged }

pub view SignOffCard(plan: ShownPlan) {
  live is_passing = passes(plan.layout)

  <div class="card stack">
    <div class="row">
      <h2>"Sign-off"</h2><span class="end"><StatusBadge status={plan.status}/></span>
    </div>
    <ol class="milestones">
      <Milestone label="Layout" is_done={@is_passing}>
        <small>
          if @is_passing { "Every part can be freed" } else { "Doesn't pass yet" }
        </small>
      </Milestone>
      <Stamped label="Classmate's check" stamp={plan.check}/>
      <Stamped label="Instructor's signature" stamp={plan.signature}/>
      <Stamped label="Plywood handed out" stamp={plan.handout}/>
    </ol>
    if plan.hold is some(reason) { <p class="alert warning">{reason}</p> }
    <NextSteps plan={plan} can_advance={@is_passing and plan.hold is none}/>
  </div>
}

pub view StatusBadge(status: Status) { <span class="badge {tone(status)}">{status.label}</span> }

table tone(status: Status) -> Literal {
  :draft               => ""
  :returned            => "danger"
  :waiting or :checked => "warning"
  :signed              => "success"
  :issued              => "primary"
}

view Milestone(label: Str, is_done: Bool, children: view()) {
  <li class.done={is_done}>
    <Icon name={if is_done { icons.circle_check } else { icons.circle_dashed }}/>
    <div><strong>{label}</strong>children()</div>
  </li>
}

view Stamped(label: Str, stamp: ShownStamp?) {
  <Milestone label={label} is_done={stamp is not none}>
    if stamp is some(given) {
      <span class="autograph">{given.name}</span>
      <small>{locale.date_time(given.at)}</small>
    } else {
      <small>"Not yet"</small>
    }
  </Milestone>
}

view NextSteps(plan: ShownPlan, can_advance: Bool) {
  live decision = calls.deciding_on(plan.version)
  var is_returning = false

  <div class="next stack screen-only" tabindex="-1">
    if plan.is_mine and plan.hold is none and plan.changed_blade is none {
      <p class="muted">{advice(plan.status, can_advance, plan.has_former_authors)}</p>
    }
    if plan.actions.has(:submit) {
      <button
        class="primary"
        disabled={not can_advance}
        on.click={await Server.sign_off.submit(@decision.seen)}
      >
        "Ask for a check"
      </button>
    }
    if plan.actions.has(:withdraw) {
      <button on.click={await Server.sign_off.withdraw(@decision.seen)}>"Take it back"</button>
    }
    if @is_returning and plan.actions.has(:send_back) {
      <form
        on.submit={
          await Server.sign_off.send_back(@decision.seen, form)
          form.reset()
          @is_returning = false
        }
      >
        <label>
          "What should change?" <textarea name="note" rows="3" required autofocus></textarea>
        </label>
        <div class="row">
          <button class="primary">"Return the plan"</button>
          <button type="button" class="ghost" on.click={@is_returning = false}>"Cancel"</button>
        </div>
      </form>
    } else {
      <UnlessChanged plan={plan}><Approvals plan={plan} can_advance={can_advance}/></UnlessChanged>
      if plan.actions.has(:send_back) {
        <button on.click={@is_returning = true}>"Return with a note"</button>
      }
    }
  </div>
}

// The decision is this view's own, so that someone who has just looked again isn't stopped twice.
view Approvals(plan: ShownPlan, can_advance: Bool) {
  live decision = calls.deciding_on(plan.version)

  if plan.actions.has(:check) {
    <p class="muted">
      "Are all the parts there, at the right sizes, with the grain the right way? Step through the cuts before you put your name to it."
    </p>
    <button
      class="primary"
      disabled={not can_advance}
      on.click={await Server.sign_off.check(@decision.seen)}
    >
      "I've checked this plan"
    </button>
  }
  if plan.actions.has(:sign) {
    <button
      class="primary"
      disabled={not can_advance}
      on.click={await Server.sign_off.sign(@decision.seen)}
    >
      "Sign this plan"
    </button>
  }
  if plan.actions.has(:hand_out) {
    <button
      class="primary"
      disabled={not can_advance}
      on.click={if await confirm_handout(plan) { await Server.sign_off.hand_out(@decision.seen) }}
    >
      "Hand out a sheet"
    </button>
  }
}

fn confirm_handout(plan: ShownPlan) -> Bool {
  await dialog.confirm(
    "Hand {plan.author} a sheet?",
    detail: "{plan.layout.sheet.description()} mm. The plan can't be changed afterward.",
    accept: "Hand it out",
  )
}

table advice(status: Status, is_passing: Bool, has_former_authors: Bool) -> Str {
  :draft or :returned | false | _     => "Once the layout passes, you can ask for a check."
  :draft              | true  | _     => "When you're happy with it, open it to your classmates."
  :returned           | true  | _     => "Read the note, make your changes, and ask again."
  :waiting            | _     | false => "Any classmate can now check it."
  :waiting            | _     | true  => "It needs a classmate who hasn't drawn it to check it."
  :checked            | _     | _     => "It's with your instructor."
  :signed             | _     | _     => "Ask your instructor for your sheet."
  :issued             | _     | _     => "Print the plan, and take it to the saw."
}
