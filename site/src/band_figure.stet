// Figure 1 shows the reading, and the band that it cools to, against the limits.
import ./cut { band_after, cut_for }
import ./drawing { Label }
import ./job { Job }
import ./readings { earlier_band }
import ./scale { Scale, multiples, round_step }
import ./sheet { Sheet }
import ./units { micron, notation }
import ./wait { awaited_job }
import ./working { Band, band_of, working_of }

const width = 420.0

// The sizes at the figure's two edges.
data Edges { left: Int, right: Int }

fn Edges.x(self, size: Int) -> F64 {
  Scale { from: F64(@left), to: F64(@right), start: 0.0, end: width }.at(F64(size))
}

// The limits stay put while the band slides, until the figure has to zoom out to keep every band
// and the reading in it.
fn edges_for(job: Job) -> Edges {
  (band, middle) = (band_of(job), (job.lower + job.upper) / 2)
  var farthest = max(max(band.most, job.reading) - middle, middle - min(band.least, job.reading))
  for earlier in job.earlier {
    Band { least, most } = earlier_band(job, earlier)
    farthest = max(farthest, max(most - middle, middle - least))
  }

  reach = max(max(job.tolerance().abs(), micron) * 7 / 4, farthest * 11 / 10)
  Edges { left: middle - reach, right: middle + reach }
}

pub view BandFigure(sheet: Sheet) {
  edges = edges_for(sheet.job)
  division = round_step(edges.right - edges.left, 70, notation(:length, sheet.units).digit)

  <figure id="band-figure">
    <svg
      viewBox="0 0 {width} 212"
      role="img"
      aria-label="The band of possible sizes, against the limits"
    >
      <Limits sheet={sheet} edges={edges}/>
      <Ruler edges={edges} division={division}/>
      <EarlierBands job={sheet.job} edges={edges}/>
      <CoolBand sheet={sheet} edges={edges}/>
      <Reading sheet={sheet} edges={edges}/>
      if band_to_come(sheet) is some((band, words)) {
        <Bar class="to-come" band={band} edges={edges} y="148" height="11"/>
        <Label
          class="aside"
          words={words}
          x={edges.x((band.least + band.most) / 2)}
          y={175.0}
          width={width}
        />
      }
    </svg>
    <figcaption>
      <b>"Fig. 1."</b>
      " The band of possible sizes"
      if not sheet.job.earlier.is_empty() { ", with each earlier one above it" }
      ". One division is {sheet.amount(:length, division)}."
    </figcaption>
  </figure>
}

// The band that she'll have if she takes the advice. Nobody knows where a second reading will fall,
// so the band after a wait is drawn about the likeliest size.
fn band_to_come(sheet: Sheet) -> (Band, Text)? {
  job = sheet.job
  if cut_for(job, sheet.units) is some(cut) { return (band_after(job, cut), "after the cut") }
  if sheet.verdict() != :wait { return none }
  (size, doubt) = (working_of(job).size, band_of(try awaited_job(sheet)).width() / 2)
  (Band { least: size - doubt, most: size + doubt }, "its width after waiting")
}

view Limits(sheet: Sheet, edges: Edges) {
  (lower, upper) = (edges.x(sheet.job.lower), edges.x(sheet.job.upper))

  <rect class="shaded" x="0" y="40" width={lower} height="146"/>
  <rect class="shaded" x={upper} y="40" width={width - upper} height="146"/>
  <Limit
    class="lower"
    name="lower limit"
    size={sheet.number(:length, sheet.job.lower)}
    x={lower}
    is_left={lower <= upper}
  />
  <Limit
    class="upper"
    name="upper limit"
    size={sheet.number(:length, sheet.job.upper)}
    x={upper}
    is_left={upper < lower}
  />
}

// The words go on the outer side, so that the two limits' words never meet.
view Limit(name: Str, size: Str, x: F64, is_left: Bool, ...g) {
  words_x = if is_left { x - 6.0 } else { x + 6.0 }

  <g text-anchor={if is_left { "end" } else { "start" }} ...>
    <line class="thick" x1={x} x2={x} y1="4" y2="186"/>
    <text class="aside" x={words_x} y="15">{name}</text>
    <text x={words_x} y="32">{size}</text>
  </g>
}

view Ruler(edges: Edges, division: Int) {
  <line class="thick" x1="0" x2={width} y1="186" y2="186"/>
  for size in multiples(division, edges.left, edges.right) {
    x = edges.x(size)
    <line
      class="thin tick"
      x1={x}
      x2={x}
      y1="186"
      y2={if size % (5 * division) == 0 { 196 } else { 191 }}
    />
  }
  <text class="aside" x="0" y="209">"too small"</text>
  <text class="aside" x={width} y="209" text-anchor="end">"too large"</text>
}

// These share the room between the reading and the present band, with the oldest at the top.
view EarlierBands(job: Job, edges: Edges) {
  for at, earlier in job.earlier key at {
    pitch = min(6.0, 20.0 / F64(job.earlier.size))
    <Bar
      class="earlier"
      band={earlier_band(job, earlier)}
      edges={edges}
      y={91.0 - pitch * F64(job.earlier.size - at)}
      height={pitch / 2.0}
    />
  }
}

view CoolBand(sheet: Sheet, edges: Edges) {
  (job, band) = (sheet.job, band_of(sheet.job))
  (least, most) = (max(band.least, job.lower), min(band.most, job.upper))
  middle = edges.x(working_of(job).size)
  (from, to) = sheet.ends(band)

  <Bar class="outside" band={band} edges={edges} y="92" height="26"/>
  if least <= most {
    <Bar class="inside" band={Band { least, most }} edges={edges} y="92" height="26"/>
  }
  <Bar class="hatched" band={band} edges={edges} y="92" height="26"/>
  <line class="thick likeliest" x1={middle} x2={middle} y1="88" y2="121"/>
  <Label
    class="ends"
    words="{from} to {to} at {sheet.amount(:temperature, 0)}"
    x={middle}
    y={136.0}
    width={width}
  />
}

view Reading(sheet: Sheet, edges: Edges) {
  (from, to) = (edges.x(sheet.job.reading), edges.x(working_of(sheet.job).size))

  <g class="reading red">
    <Label
      words="reads {sheet.number(:length, sheet.job.reading)}"
      x={from}
      y={56.0}
      width={width}
    />
    <circle class="solid" cx={from} cy="66" r="3.5"/>
    <path class="thin arrow" d="M {from} 66 H {to} V 87"/>
  </g>
}

view Bar(band: Band, edges: Edges, ...rect) {
  left = edges.x(band.least)

  <rect x={left} width={edges.x(band.most) - left} .../>
}
