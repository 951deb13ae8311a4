import fields
import extra/data_table

import ./desk
import ./job { Role }
import ./materials { Material }
import ./number { Number }
import ./sheet { Sheet }
import ./units { celsius, fahrenheit }
import ./working { growth_over }

data Row { role: Role, material: Material, rate: Int, growth: Int }
Row is fields.Fields

fn ten_degrees(sheet: Sheet) -> Int {
  10 * if sheet.units == :metric { celsius } else { fahrenheit }
}

fn row_for(sheet: Sheet, role: Role, material: Material) -> Row {
  rate = sheet.job.rate(role, material)
  Row { role, material, rate, growth: growth_over(sheet.job, rate, ten_degrees(sheet)) }
}

fn Row.name(self) -> Text {
  if @role == :part { @material.label } else { "micrometer of {@material.label}" }
}

pub view RateTable(sheet: Sheet) {
  // The rows aren't sortable, or one would jump away while its rate was being dragged.
  live columns = [
    data_table.column("material", "Material", sortable: false),
    data_table.column("rate", "Approximate rate", sortable: false, numeric: true),
    data_table.column(
      "growth",
      "Growth in {sheet.amount(:degrees, ten_degrees(sheet))}",
      sortable: false,
      numeric: true,
    ),
  ]
  live rows = Role.all.flat_map(
    role => sheet.job.materials_for(role).map(material => row_for(sheet, role, material))
  )
  live table = data_table.table(@rows, row => row.name(), @columns)

  <section id="rates" class="ruled">
    <aside class="note">
      "These are typical values near room temperature. Alloys differ, so put in your supplier’s figure if you have it."
    </aside>
    <h2>"Table I."</h2>
    <p>
      "Approximate rates of expansion, and what each would do to a diameter of "
      <Number entry={:reading} label="Diameter as read" stop="."/>
      " The rates for a part come first. A micrometer has its own."
    </p>
    <data_table.Table table={@table} label="Approximate rates of expansion" cards={false}>
      view cell(row, field) {
        match field {
          "material" => "{row.name()}"
          "rate" => <Number entry={:rate(row.role, row.material)}/>
          else => "{sheet.length(row.growth)}"
        }
      }
    </data_table.Table>
    <button
      class="plain"
      disabled={@rows.all(row => row.rate == row.material.book_rate())}
      on.click={desk.restore_rates()}
    >
      "Restore the book’s rates"
    </button>
  </section>
}
