// Shows an instructor where everyone's plans have got to.
import extra/data_table { DataTable, FilterOption }
import widgets/relative_time { RelativeTime }
import ../../share/statuses { Status }
import ../../src/register
import ./layout { Shell }
import ./sign_off_card { StatusBadge }

view ClassScreen() at "/class" in Shell {
  live lines = await Server.register.lines()
  live not_started = await Server.register.not_started()
  live choices = Status.all.map(status => FilterOption { value: status.name, label: status.label })
  live columns = [
    data_table.column("title", "Plan", cell_class: "wrap"),
    data_table.column("student", "Student", filter: true),
    data_table.column("status", "Status", options: @choices),
    data_table.column("checker", "Checked by"),
    data_table.column("signer", "Signed by"),
    data_table.column("sheet", "Sheet"),
    data_table.column("changed_at", "Changed"),
  ]
  live table = data_table.table(@lines, line => line.id, @columns, default_sort: "-changed_at")

  <title>"Class"</title>
  <main class="flow">
    <hgroup>
      <h1>"Class"</h1>
      if not @not_started.is_empty() { <p>"No plan yet: {@not_started.join(", ")}"</p> }
    </hgroup>
    <dl class="stats">
      for status in Status.all key status {
        <div><dt>{status.label}</dt><dd>"{@lines.count(line => line.status == status)}"</dd></div>
      }
    </dl>
    <DataTable table={@table} label="Plans" empty="Nobody has started a plan yet.">
      view cell(line, field) {
        match field {
          "title" => <a class="row-link" href="/plans/{line.id}">{line.title}</a>
          "status" => <StatusBadge status={line.status}/>
          "changed_at" => <RelativeTime at={line.changed_at} is_past={true}/>
          else => "{@table.cell_text(line, field)}"
        }
      }
    </DataTable>
  </main>
}
