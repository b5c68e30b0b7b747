// Where an instructor chooses the student who takes a plan over.
import calls
import icons { Icon }
import text_search
import widgets/combobox { Option, SearchableSelect }
import widgets/dialog
import widgets/toasts
import ../../src/passing { Candidate, Offer }
import ../../src/plans { ShownPlan }

// The decision is here, and not in the dialog, so that it notices a change from before that opened.
pub view PassButton(plan: ShownPlan, offer: Offer) {
  live decision = calls.deciding_on(plan.version)
  var is_choosing = false

  if offer is :open(_) {
    <button on.click={@is_choosing = true}>
      <Icon name={icons.user_round_pen}/>"Pass to another student"
    </button>
  }

  // The dialog stays if the offer ends, to say why.
  if @is_choosing {
    <dialog.Dialog aria-label="Pass this plan on" on.close={@is_choosing = false}>
      <form
        on.submit={
          await Server.passing.pass_on(@decision.seen, form)
          @is_choosing = false
          toasts.show("The plan has been passed on.", kind: :success)
        }
      >
        <h2>"Pass this plan on"</h2>
        match offer {
          :open(students) => {
            <p class="muted">
              "“{plan.title}” keeps its stage and its history, and {plan.author} can no longer change it."
            </p>
            <StudentField students={students}/>
          }
          :closed(reason) => <p class="alert warning" role="alert">{reason}</p>
        }
        <footer>
          <button type="button" on.click={@is_choosing = false}>"Cancel"</button>
          <button class="primary" disabled={offer is :closed(_)}>"Pass it on"</button>
        </footer>
      </form>
    </dialog.Dialog>
  }
}

view StudentField(students: List<Candidate>) {
  var typed = ""
  live matches = students.filter(student => text_search.contains(student.label, @typed))

  <label>
    "New author"
    <SearchableSelect
      name="student_id"
      options={@matches.map(student => Option { value: student.id, label: student.label })}
      no_options="No student to choose."
      not_an_option="Choose a student from the list. It leaves out this plan's author, and anyone who is disabled or hasn't accepted their invitation."
      placeholder="Type or pick a name"
      required
      autofocus
      on.search={@typed = value}
    />
  </label>
}
