// Itemizes the amount of an event that has several meals.
import fields
import extra/data_table
import ../../share/bill { Bill }
import ../../share/order { Order }
import ./wording

data Row { id: Text, item: Text, guests: Text = "", cap: Text = "", price: Text = "", amount: Text }
Row is fields.Fields

pub view BillTable(order: Order) {
  live bill = Bill(order)
  live rows = meal_rows(order) + closing_rows(order, @bill)
  live columns = [
    data_table.column("item", "Meal", sortable: false, cell_class: "wrap"),
    data_table.column("guests", "Guests", sortable: false, numeric: true),
    data_table.column("cap", "Cap", sortable: false, numeric: true),
    data_table.column("price", "Price", sortable: false, numeric: true),
    data_table.column("amount", "Amount", sortable: false, numeric: true),
  ]
  live table = data_table.table(@rows, row => row.id, @columns)

  <data_table.Table table={@table} label="Meals" class="items">
    view cell(row, field) {
      text = @table.cell_text(row, field)
      if row.id == "total" and not text.is_empty() { <strong>{text}</strong> } else { {text} }
    }
  </data_table.Table>
  <p class="muted">
    <small>
      if order.passed.is_empty() {
        "Each checkpoint will cap every meal, and guarantee a least amount."
      } else {
        "The least amount is {wording.money(order.details, @bill.least_amount)}, even if guests drop out or switch meals. Going over a cap needs the caterer's approval."
      }
    </small>
  </p>
}

fn meal_rows(order: Order) -> List<Row> {
  order.details.menu().map(meal => {
    guests = order.standing.meals().number(meal.id)
    Row {
      id: "{meal.id}",
      item: meal.name,
      guests: guests.with_commas(),
      cap: order.cap(meal.id)?.with_commas() else "None",
      price: wording.money(order.details, meal.price),
      amount: wording.money(order.details, meal.cost(guests)),
    }
  })
}

fn closing_rows(order: Order, bill: Bill) -> List<Row> {
  details = order.details
  var rows = List<Row>()
  if bill.extra_guests > 0 {
    rows.push(Row {
      id: "extra",
      item: "Billed beyond the count",
      guests: bill.extra_guests.with_commas(),
      price: wording.money(details, bill.lowest_price),
      amount: wording.money(details, bill.for_extra_guests()),
    })
  }

  if bill.shortfall() > 0 {
    amount = wording.money(details, bill.shortfall())
    rows.push(Row { id: "shortfall", item: "To reach the least amount", amount })
  }

  guests = order.standing.billed().with_commas()
  rows.push(Row {
    id: "total",
    item: "Total",
    guests,
    amount: wording.money(details, bill.amount()),
  })

  rows
}
