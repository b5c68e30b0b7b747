// Says in words what the drawing shows: whether a layout passes, and how it's cut.
import icons { Icon }
import ../../share/cut_list { Step }
import ../../share/layouts { Layout, letters }
import ../../share/verdicts { Fault }
import ../../share/lengths { BladeWidth }

// Green reads as permission to cut, so it's left out if the layout `is_outdated`, which means that
// the shop no longer has its blade or its sheet.
pub view VerdictBanner(layout: Layout, is_outdated: Bool) {
  live assessment = cut_list.assess(layout)

  <div class="verdict" role="status">
    match @assessment.verdict {
      :passed(_) => {
        cuts = @assessment.steps.size.with_noun("cut", "cuts")
        parts = layout.parts.size.with_noun("part", "parts")
        <div class="alert" class.success={not is_outdated}>
          if not is_outdated { <Icon name={icons.circle_check}/> }
          <p>
            if is_outdated {
              "Passes for this plan's own blade and sheet. "
            } else {
              <strong>"Passes. "</strong>
            }
            "{parts} in {cuts}, using {layout.percent_used()}% of the sheet."
          </p>
        </div>
      }
      :failed([:no_parts]) => <p class="alert">{Fault.no_parts.explanation(layout.blade)}</p>
      :failed(faults) => <FaultList faults={faults} blade={layout.blade}/>
    }
  </div>
}

// Parts that are heaped in one place make hundreds of overlapping pairs.
const max_faults_shown = 5

view FaultList(faults: List<Fault>, blade: BladeWidth) {
  <div class="alert danger">
    <Icon name={icons.triangle_alert}/>
    <div>
      <strong>"This can't be sawn yet."</strong>
      <ul>
        for i, fault in faults if i < max_faults_shown key i { <li>{fault.explanation(blade)}</li> }
        if faults.size > max_faults_shown { <li>"And {faults.size - max_faults_shown} more."</li> }
      </ul>
    </div>
  </div>
}

// Pressing a step picks it out on the drawing, and pressing it again shows them all.
pub view CutList(steps: List<Step>, edit current: Int?) {
  <ol class="cuts">
    for step in steps {
      is_current = @current == step.number
      <li>
        <button
          class="plain"
          aria-pressed={is_current}
          on.click={@current = if is_current { none } else { step.number }}
        >
          <span class="step-number">"{step.number}"</span>
          <span class="words">
            <strong>{step.instruction()}</strong><small>{step.detail()}</small>
          </span>
          if not step.freed.is_empty() {
            <span class="badge success">"Frees {letters(step.freed)}"</span>
          }
        </button>
      </li>
    }
  </ol>
}

// Walks through the cuts one at a time, as at the saw.
pub view Stepper(steps: List<Step>, edit current: Int?) {
  live number = @current else 0

  <div class="stepper">
    <p class="words" role="status">
      if steps.get(@number - 1) is some(step) {
        <strong>"Cut {@number} of {steps.size}: {step.instruction()}"</strong>
        <small>{step.detail()}</small>
      } else {
        <strong>"All cuts"</strong>
        <small>"Step through them to see which piece goes on the saw."</small>
      }
    </p>
    if @current is not none {
      <button class="ghost" on.click={@current = none}>"Show all"</button>
    }
    <button
      class="icon"
      aria-label="Previous cut"
      disabled={@number <= 1}
      on.click={@current = @number - 1}
    >
      <Icon name={icons.chevron_left}/>
    </button>
    <button
      class="icon"
      aria-label="Next cut"
      disabled={@number >= steps.size}
      on.click={@current = @number + 1}
    >
      <Icon name={icons.chevron_right}/>
    </button>
  </div>
}
