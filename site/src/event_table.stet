// The caterer's table of the events that have one status.
import fields
import locale
import time
import extra/data_table { DataTable, column }
import ../../share/bill { Bill }
import ../../share/details { Money }
import ../../share/summary { Status, Summary }
import ./wording

data Row {
  id: Text,
  title: Text,
  host: Text,
  day: time.Date,
  range: Text,
  next_checkpoint: time.Date?,
  asked: Text?,
  meals: Int,
  billed: Int,
  amount: Money,
  currency: Text,
}

Row is fields.Fields

fn Row.new(summary: Summary) -> Row {
  (details, standing) = (summary.details, summary.position.standing)
  Row {
    id: summary.id,
    title: details.title,
    host: summary.host,
    day: details.day,
    range: wording.allowed(standing),
    next_checkpoint: summary.upcoming.first()?.day,
    asked: wording.badge(summary),
    meals: standing.count,
    billed: standing.billed(),
    amount: Bill(summary.order()).amount(),
    currency: details.currency.code,
  }
}

pub view EventTable(status: Status, summaries: List<Summary>) {
  live is_over = status is not :open
  live columns = [
    column("title", "Event", cell_class: "wrap"),
    column("host", "Host", cell_class: "wrap"),
    column("day", "Date"),
    column("next_checkpoint", "Next checkpoint", hidden: @is_over),
    column("range", "Range", sortable: false, hidden: @is_over),
    column("meals", "Meals"),
    column("billed", if status is :canceled { "Billable" } else { "Billed" }),
    column("amount", "Amount"),
  ]
  live rows = summaries.map(summary => Row(summary))
  live table = data_table.table(
    @rows,
    row => row.id,
    @columns,
    default_sort: if @is_over { "-day" } else { "day" },
  )

  <DataTable table={@table} label="Events" empty="There are no events here.">
    view cell(row, field) {
      match field {
        "title" => {
          <a class="row-link" href="/events/{row.id}">{row.title}</a>
          if row.asked is some(asked) {
            " " <span class="badge asking">"Asks {asked}"</span>
          }
        }
        "day" => "{locale.date(row.day)}"
        "next_checkpoint" => if row.next_checkpoint is some(day) {
          "{locale.date(day)}"
        } else {
          "None"
        }
        "meals" => "{row.meals.with_commas()}"
        "billed" => <strong class.billed-extra={row.billed > row.meals}>
          {row.billed.with_commas()}
        </strong>
        "amount" => "{locale.money(row.amount, row.currency)}"
        else => "{@table.cell_text(row, field)}"
      }
    }
  </DataTable>
}
