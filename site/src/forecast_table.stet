import fields
import extra/data_table

import ./advice { headline }
import ./cooling { Interval, part_after }
import ./forecast { good_readings, likeliest_reading, likeliest_verdict, row_minutes }
import ./sheet { Sheet }
import ./units { notation }

data Row { minutes: Text, part: Text, good: Text, likeliest: Text, headline: Text }
Row is fields.Fields

fn row_for(sheet: Sheet, minutes: Interval) -> Row {
  part = part_after(sheet.job, sheet.units, minutes)
  lengths = notation(:length, sheet.units)
  Row {
    minutes: "{minutes}",
    part: sheet.guess(part.warmth, part.leeway),
    good: match good_readings(sheet, minutes) {
      some(range) => "{lengths.full(range.least)} to {lengths.full(range.most)}"
      none => "none"
    },
    likeliest: lengths.full(likeliest_reading(sheet, minutes)),
    headline: match likeliest_verdict(sheet, minutes) {
      some(verdict) => headline(verdict, sheet.job.feature)
      none => "Out of range."
    },
  }
}

pub view ForecastTable(sheet: Sheet) {
  live columns = [
    data_table.column("minutes", "Minutes", sortable: false),
    data_table.column("part", "Part, {sheet.symbol(:temperature)}", sortable: false),
    data_table.column("good", "Good, {sheet.symbol(:length)}", sortable: false),
    data_table.column("likeliest", "Likeliest, {sheet.symbol(:length)}", sortable: false),
    data_table.column("headline", "Headline", sortable: false),
  ]
  live rows = row_minutes(sheet).map(minutes => row_for(sheet, minutes))
  live table = data_table.table(@rows, row => row.minutes, @columns)

  if @rows.is_empty() { return }

  <section id="forecast" class="ruled">
    <aside class="note">
      "The table goes by the clock, and takes the micrometer to stay as it is."
    </aside>
    <h2>"Table II. What it should read."</h2>
    <p>
      "For now, and for each halving: the readings that would be good, the reading that is "
      "likeliest, and the answer that it would get."
    </p>
    <data_table.Table table={@table} label="What it should read" cards={false}/>
  </section>
}
