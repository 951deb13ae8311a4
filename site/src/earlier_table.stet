import fields
import extra/data_table

import ./desk
import ./job { EarlierReading }
import ./readings { earlier_band }
import ./sheet { Sheet }

data Row {
  at: Int,
  minutes: Text,
  reading: Text,
  part: Text,
  micrometer: Text,
  band: Text,
  kept: EarlierReading,
}

Row is fields.Fields

fn row_for(sheet: Sheet, at: Int) -> Row {
  kept = sheet.job.earlier[at]
  Row {
    at,
    minutes: "{kept.minutes_before}",
    reading: sheet.number(:length, kept.reading),
    part: sheet.guess(kept.part_warmth, kept.part_leeway),
    micrometer: sheet.guess(kept.micrometer.warmth, kept.micrometer.leeway),
    band: sheet.span(earlier_band(sheet.job, kept)),
    kept,
  }
}

pub view EarlierTable(sheet: Sheet) {
  live columns = [
    data_table.column("minutes", "Minutes before", sortable: false),
    data_table.column("reading", "Reading, {sheet.symbol(:length)}", sortable: false),
    data_table.column("part", "Part, {sheet.symbol(:temperature)}", sortable: false),
    data_table.column("micrometer", "Micrometer, {sheet.symbol(:temperature)}", sortable: false),
    data_table.column("band", "Band, {sheet.symbol(:length)}", sortable: false),
    data_table.actions_column("Strike out"),
  ]
  live rows = List.filled_by(sheet.job.earlier.size, at => row_for(sheet, at))
  live table = data_table.table(@rows, row => "{row.at}", @columns)

  <section id="earlier" class="ruled">
    <aside class="note">"They check the band, and never narrow it."</aside>
    <h2>"Earlier readings."</h2>
    <p>"Every reading of one part should allow the same size when cool."</p>
    <data_table.Table table={@table} label="Earlier readings" cards={false}>
      view cell(row, field) {
        if field == "actions" {
          <button
            class="plain"
            aria-label="Strike out reading {row.at + 1}"
            on.click={desk.strike_out(row.at, row.kept)}
          >
            "Strike out"
          </button>
        } else {
          "{@table.cell_text(row, field)}"
        }
      }
    </data_table.Table>
  </section>
}
