// Every family's requests, for the temple office.
import fields
import icons { Icon }
import time { Date }
import extra/data_table { DataTable }
import ../../share/dates
import ../../src/request_pages { Summary }
import ./layout { Shell }
import ./prayer_parts { title_of_request }

data Row {
  id: Text,
  title: Text,
  family: Text,
  day: Text,
  calendar: Text,
  period: Text,
  next: Date?,
  regular: Text,
  status: Text,
}

Row is fields.Fields

fn Row.new(summary: Summary) -> Row {
  details = summary.standing.details
  Row {
    id: summary.standing.id,
    title: title_of_request(details),
    family: summary.family,
    day: details.recurrence.label(),
    calendar: summary.calendar,
    period: details.geh.label,
    next: summary.next,
    regular: summary.regular?.priest.name else "",
    status: if summary.stops is none { "Standing" } else { "Stopped" },
  }
}

view AllRequestsScreen() at "/requests" in Shell {
  live requests = await Server.request_pages.all()
  live rows = @requests.map(summary => Row(summary))
  live columns = [
    data_table.column("title", "Prayer", cell_class: "wrap"),
    data_table.column("family", "Family", cell_class: "wrap"),
    data_table.column("day", "Day", cell_class: "wrap"),
    data_table.column("calendar", "Calendar", filter: true),
    data_table.column("period", "Period", filter: true),
    data_table.column("next", "Next date"),
    data_table.column("regular", "Regular priest", cell_class: "wrap"),
    data_table.column("status", "Status", filter: true, hidden: true),
  ]
  live table = data_table.table(@rows, row => row.id, @columns, default_sort: "next")

  <title>"Requests"</title>
  <header>
    <hgroup><h1>"Requests"</h1><p>"Every family's standing prayers."</p></hgroup>
    <a class="button primary" href="/ask"><Icon name={icons.plus}/>"Enter a request"</a>
  </header>
  <DataTable table={@table} label="Requests" empty="No family has asked for a prayer yet.">
    view cell(row, field) {
      match field {
        "title" => <a class="row-link prayer-title" href="/requests/{row.id}">{row.title}</a>
        "next" => if row.next is some(date) {
          {dates.with_year(date)}
        } else {
          <span class="badge">"Stopped"</span>
        }
        else => "{@table.cell_text(row, field)}"
      }
    }
  </DataTable>
}
