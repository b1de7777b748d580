// The distance between each two open schools, laid out as in a road atlas.
import fields
import extra/data_table
import ../../share/chart { Chart, School }

data ChartRow { id: Text, name: Text }
ChartRow is fields.Fields

// With `is_editable`, each name and each blank leads to that school's form.
pub view MileageChart(chart: Chart, is_editable: Bool) {
  live schools = chart.open_schools()
  live rows = @schools.map(school => ChartRow { id: school.id, name: school.name })
  live columns = [data_table.column("name", "Miles from", sortable: false, width: 164)]
    + @schools.map(column_for)
  live table = data_table.table(@rows, row => row.id, @columns, is_paged: false)

  <data_table.Table
    table={@table}
    label="Miles between schools"
    cards={false}
    class="pin-first mileage-chart"
  >
    view cell(row, field) {
      if field == "name" {
        if is_editable {
          <a class="school-name" href="/schools/{row.id}">{row.name}</a>
        } else {
          <span class="school-name">{row.name}</span>
        }
      } else if field == row.id {
        <span class="same-school">"·"</span>
      } else if chart.between(row.id, field) is some(miles) {
        "{miles}"
      } else if is_editable {
        <a
          class="badge warning"
          href="/schools/{row.id}"
          aria-label="Add the miles from {row.name} to {chart.name_of(field)}"
        >
          "Add"
        </a>
      } else {
        <span class="muted">"Not set"</span>
      }
    }
  </data_table.Table>
}

fn column_for(school: School) -> data_table.Column {
  data_table.column(
    school.id,
    school.name,
    sortable: false,
    width: 88,
    numeric: true,
    has_data: false,
  )
}
