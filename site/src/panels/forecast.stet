// The next 28 days in figures, as they are and with the plan.
import fields
import extra/data_table
import ../forecasting
import ../game
import ../rules/forecasts { Figures }
import ../words

data Line { label: Text, as_it_is: Text, with_plan: Text, difference: Text }
Line is fields.Fields

const labels = ["Made, kg", "Sold, kg", "Melted, kg", "To the city, kg", "Sales, silver"]

fn lines(before: Figures?, after: Figures?) -> List<Line> {
  List.filled_by(labels.size, k => {
    (was, now) = (before?.listed()[k], after?.listed()[k])
    Line {
      label: labels[k],
      as_it_is: was.map(words.figure) else "…",
      with_plan: now.map(words.figure) else "…",
      difference: if (was, now) is (some(a), some(b)) { words.change(b - a) } else { "…" },
    }
  })
}

fn columns(has_plan: Bool) -> List<data_table.Column> {
  [
    data_table.column("label", "Next {forecasts.days} days", sortable: false),
    data_table.column("as_it_is", "As it is", sortable: false, numeric: true),
    data_table.column("with_plan", "With the plan", sortable: false, numeric: true),
    data_table.column("difference", "Difference", sortable: false, numeric: true),
  ][..if has_plan { 4 } else { 2 }]
}

pub view ForecastTable() {
  live rows = lines(forecasting.as_it_is?.figures, forecasting.with_plan?.figures)
  live table = data_table.table(@rows, line => line.label, columns(not game.plan.is_empty()))

  <section class="forecast panel">
    <data_table.Table table={@table} label="Forecast" cards={false}/>
  </section>
}
