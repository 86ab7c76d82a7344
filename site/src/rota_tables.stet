// The two tables in a rota's preview.
import fields
import icons { Icon }
import time { Date }
import extra/data_table { DataTable, Query }
import ../../share/dates
import ../../share/temple_names { Geh }
import ../../src/rota { Line, Load, Wanted }
import ./period_column { period_column }
import ./prayer_parts { key_of, title_of }

data LineRow {
  id: Text,
  title: Text,
  date: Date,
  geh: Geh,
  family: Text,
  priest: Text?,
  regular: Text,
  is_regular: Bool,
}

LineRow is fields.Fields

fn LineRow.new(line: Line) -> LineRow {
  prayer = line.prayer
  LineRow {
    id: key_of(prayer),
    title: title_of(prayer),
    date: prayer.date,
    geh: prayer.geh,
    family: prayer.family,
    priest: prayer.priest?.name,
    regular: line.regular.map(describe) else "",
    is_regular: line.regular?.verdict == :given,
  }
}

fn describe(regular: Wanted) -> Text {
  match regular.verdict {
    :given => "Regular"
    :missed(reason) => "{regular.priest.name} is {reason.label}"
  }
}

pub view Lines(lines: List<Line>) {
  var only_flagged = false
  live rows =
    lines.filter(it => not @only_flagged or it.prayer.priest is none).map(it => LineRow(it))
  live columns = [
    data_table.column("title", "Prayer", cell_class: "wrap"),
    data_table.column("date", "Date"),
    period_column("geh"),
    data_table.column("family", "Family", cell_class: "wrap"),
    data_table.column("priest", "Proposed priest", cell_class: "wrap"),
    data_table.column("regular", "Regular priest", cell_class: "wrap"),
  ]
  live table = data_table.table(@rows, row => row.id, @columns)

  <DataTable table={@table} label="The rota's prayers" empty="No prayer will stay flagged.">
    view filters() {
      <label><input type="checkbox" checked={edit @only_flagged}/>"Only those left flagged"</label>
    }
    view cell(row, field) {
      match field {
        "title" => <span class="prayer-title">{row.title}</span>
        "date" => "{dates.short(row.date)}"
        "priest" if row.priest is none => <span class="badge danger">
          <Icon name={icons.flag}/>"Stays flagged"
        </span>
        "regular" if row.is_regular => <span class="badge success">{row.regular}</span>
        else => "{@table.cell_text(row, field)}"
      }
    }
  </DataTable>
}

data LoadRow { id: Text, priest: Text, before: Int, after: Int }

LoadRow is fields.Fields

pub view Loads(loads: List<Load>) {
  live rows = loads.map(it => LoadRow {
    id: it.priest.id,
    priest: it.priest.name,
    before: it.before,
    after: it.after,
  })

  live columns = [
    data_table.column("priest", "Priest", cell_class: "wrap"),
    data_table.column("before", "Before", numeric: true),
    data_table.column("after", "After", numeric: true),
  ]
  var query = Query { page_size: 100 }
  live table = data_table.table(@rows, row => row.id, @columns, @query, on.query: @query = value)

  <data_table.Table
    table={@table}
    label="Each priest's ceremonies"
    empty="No priest is serving."
    cards={false}
  />
  if @table.page_count > 1 { <data_table.Footer table={@table}/> }
}
