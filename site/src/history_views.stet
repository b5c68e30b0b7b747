// A plan's history, and the note that it was last returned with.
import icons { Icon }
import widgets/relative_time { RelativeTime }
import ../../share/statuses { Happening }
import ../../src/history { ShownEntry }

// The note stays up while the student works on it, until they ask for another check.
pub view OpenNote(entries: List<ShownEntry>) {
  latest = entries.first_where(entry => entry.what is not :redrawn(_) | :passed(_, _)) else return

  if latest.what is :returned(note) {
    <div class="alert warning open-note">
      <Icon name={icons.message_square}/>
      <div><strong>"{latest.name} returned this plan"</strong><p class="note">{note}</p></div>
    </div>
  }
}

pub view History(entries: List<ShownEntry>) {
  if entries.is_empty() { return }
  <div class="stack screen-only">
    <h2>"History"</h2>
    <ol class="history">
      for entry in entries {
        <li>
          <p>"{entry.name} {deed(entry.what)}"</p>
          if entry.what is :returned(note) { <p class="note muted">"“{note}”"</p> }
          <small class="muted"><RelativeTime at={entry.at} is_past={true}/></small>
        </li>
      }
    </ol>
  </div>
}

fn deed(what: Happening) -> Text {
  match what {
    :submitted => "asked for a check"
    :withdrawn => "took it back"
    :checked => "checked it"
    :returned(_) => "returned it"
    :signed => "signed it"
    :issued => "handed out a sheet"
    :redrawn(:signed) => "changed the layout, which cancelled the check and the signature"
    :redrawn(:checked) => "changed the layout, which cancelled the check"
    :redrawn(_) => "changed the layout"
    :passed(giver, taker) => "passed it from {giver} to {taker}"
  }
}
