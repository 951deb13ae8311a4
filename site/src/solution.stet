// The four steps from the reading to the band.
import ./job { Role }
import ./number { Number }
import ./sheet { Sheet }
import ./working { Source, band_of, doubt_from, working_of }

pub view PartGrowth(sheet: Sheet) {
  <section id="part-growth">
    <aside class="note">
      if sheet.job.feature == :bore {
        "A hole grows with heat, just as the plug that would fill it does. It does not close in."
      } else {
        "Drawings give sizes at {sheet.amount(:temperature, 0)}, as the nations agreed in 1931."
      }
    </aside>
    <h2>"1. The growth of the part."</h2>
    <Growth sheet={sheet} role={:part} growth={working_of(sheet.job).part_growth}/>
  </section>
}

pub view MicrometerGrowth(sheet: Sheet) {
  <section id="micrometer-growth">
    <aside class="note">
      "A warm micrometer is a stretched rule, and reads small. A few minutes in the hand will do it."
    </aside>
    <h2>"2. The growth of the micrometer."</h2>
    <Growth sheet={sheet} role={:micrometer} growth={working_of(sheet.job).micrometer_growth}/>
  </section>
}

view Growth(sheet: Sheet, role: Role, growth: Int) {
  (name, body) = (role.name, sheet.job.body(role))
  side = if body.warmth < 0 { "below" } else { "above" }

  <p>
    "The {name} is {sheet.amount(:degrees, body.warmth.abs())} {side} the reference, and "
    "{body.material.label} expands by approximately "
    <Number entry={:rate(role, body.material)} label="Approximate rate of the {name}" stop="."/>
    if body.warmth < 0 { " Being cold, it has shrunk:" } else { " So it has grown by" }
  </p>
  <p class="equation">
    "{sheet.number(:length, sheet.job.reading)} × "
    <span class="fraction">
      <span>{sheet.number(:rate, sheet.job.rate_of(role))}</span>
      <span class="sr-only">" / "</span>
      <span>"1,000,000"</span>
    </span>
    " × {sheet.number(:degrees, body.warmth)} = " <b>{sheet.length(growth)}</b>
  </p>
}

pub view CoolSize(sheet: Sheet) {
  working = working_of(sheet.job)
  reference = sheet.amount(:temperature, 0)

  <section id="cool-size">
    <aside class="note">
      "If part and micrometer were of one metal and equally warm, these two would cancel."
    </aside>
    <h2>"3. The size when cool."</h2>
    <p>
      "The part will give up its growth, and the micrometer has hidden its own from the reading."
    </p>
    <dl class="sum">
      <Line name="The reading" figure={sheet.length(sheet.job.reading)}/>
      <Line name="For the part’s growth" figure={signed(sheet, -working.part_growth)}/>
      <Line name="For the micrometer’s" figure={signed(sheet, working.micrometer_growth)}/>
      <Line name="Likeliest size at {reference}" figure={sheet.length(working.size)}/>
    </dl>
  </section>
}

fn signed(sheet: Sheet, length: Int) -> Text {
  "{if length < 0 { "−" } else { "+" }} {sheet.length(length.abs())}"
}

table describe(source: Source) -> Str {
  :part_guess       => "The part’s temperature"
  :micrometer_guess => "The micrometer’s temperature"
  :rates            => "The two rates"
  :reading          => "The reading itself"
}

pub view Doubts(sheet: Sheet) {
  band = band_of(sheet.job)
  (least, most) = sheet.ends(band)

  <section id="doubts">
    <aside class="note">
      "The doubts are added as though all went wrong together. Each figure is rounded by itself, "
      "so a total may differ in its last place."
    </aside>
    <h2>"4. The band of possible sizes."</h2>
    <p>
      "Each “give or take” is worth a length, found in the same way. The rates are approximate too, "
      "and may be off by " <Number entry={:rate_doubt} stop="."/>
    </p>
    <dl class="sum">
      for source in Source.all {
        <Line name={describe(source)} figure="± {sheet.length(doubt_from(sheet.job, source))}"/>
      }
      <Line name="All together" figure="± {sheet.length(band.width() / 2)}"/>
    </dl>
    <p class="band">
      "Rounding outward, the {sheet.job.feature.name} will lie between "
      <b>{sheet.with_unit(:length, least)}</b> " and "
      <b>{sheet.with_unit(:length, most)}</b> "."
    </p>
  </section>
}

view Line(name: Str, figure: Str) {
  <div><dt>{name}</dt><dd>{figure}</dd></div>
}
