// The banquets that are over or canceled.
import fields
import locale
import time
import extra/data_table { DataTable }
import ../../src/calendar { Earlier }
import ./layout { Shell }

data Row { id: Text, name: Text, date: time.Date, guests: Int, status: Text }

Row is fields.Fields

fn Row.new(banquet: Earlier) -> Row {
  Earlier { id, details, guests, is_canceled } = banquet
  status = if is_canceled { "Canceled" } else { "Over" }
  Row { id, name: details.name, date: details.date, guests, status }
}

view EarlierScreen() at "/earlier" in Shell {
  live earlier = await Server.calendar.earlier()
  live columns = [
    data_table.column("name", "Banquet"),
    data_table.column("date", "Date"),
    data_table.column("status", "Status"),
    data_table.column("guests", "Guests"),
  ]
  live table =
    data_table.table(@earlier.map(it => Row(it)), row => row.id, @columns, default_sort: "-date")

  <title>"Past and canceled banquets"</title>
  <h1>"Past and canceled banquets"</h1>
  <DataTable table={@table} label="Banquets" empty="There are none yet.">
    view cell(row, field) {
      match field {
        "name" => <a class="row-link" href="/banquets/{row.id}">{row.name}</a>
        "date" => "{locale.date(row.date)}"
        else => "{@table.cell_text(row, field)}"
      }
    }
  </DataTable>
}
