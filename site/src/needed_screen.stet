// Every prayer that's coming up and still has no priest.
import fields
import extra/data_table { DataTable }
import ../../share/dates { days_in_needed }
import ../../share/prayer { Prayer }
import ../../src/calendars
import ../../src/diary
import ../../src/rota
import ./assign_dialog { AssignButton }
import ./last_rota { LastRota }
import ./layout { Shell }
import ./period_column { period_column }
import ./prayer_parts { key_of, title_of }
import ./rota_screen { RangeForm }

data Row { title: Text, prayer: Prayer }

Row is fields.Fields

view NeededScreen() at "/needed" in Shell {
  live today = await Server.calendars.today()
  live flagged = await Server.diary.flagged()
  live undoable = await Server.rota.undoable()
  live rows = @flagged.map(prayer => Row { title: title_of(prayer), prayer })
  live columns = [
    data_table.column("title", "Prayer", cell_class: "wrap"),
    data_table.column("prayer.date", "Date"),
    period_column("prayer.geh"),
    data_table.column("prayer.family", "Family", cell_class: "wrap"),
    data_table.column("priest", "Priest", has_data: false),
  ]
  live table = data_table.table(@rows, row => key_of(row.prayer), @columns)

  <title>"Priests needed"</title>
  <hgroup>
    <h1>"Priests needed"</h1>
    <p>
      "The prayers of the next {days_in_needed} days that have no priest. Each keeps its date until it has one."
    </p>
  </hgroup>
  <section class="stack">
    <hgroup>
      <h2>"Make a rota"</h2>
      <p>"Choose the dates whose prayers are to be shared among the priests."</p>
    </hgroup>
    <RangeForm first={@today} last={dates.plus_days(@today, days_in_needed - 1)}/>
    <LastRota offer={@undoable}/>
  </section>
  <section class="stack">
    <h2>"Prayers without a priest"</h2>
    <DataTable
      table={@table}
      label="Prayers without a priest"
      empty="Every prayer in the next {days_in_needed} days has a priest."
    >
      view cell(row, field) {
        prayer = row.prayer
        match field {
          "title" => <a class="prayer-title" href="/requests/{prayer.request_id}">{row.title}</a>
          "prayer.date" => <a href="/diary?date={prayer.date}">{dates.short(prayer.date)}</a>
          "priest" => <AssignButton prayer={prayer} today={@today}/>
          else => "{@table.cell_text(row, field)}"
        }
      }
    </DataTable>
  </section>
}
