// Figure 2 shows the hottest and the coldest that the part may be, closing in as it cools.
import ./cooling { minutes_until, share_left }
import ./job { Job }
import ./scale { Scale, multiples, round_step }
import ./sheet { Sheet }
import ./units { celsius, notation }
import ./wait { awaited_change, awaited_job, awaited_part, awaited_temperature }
import ./working { doubt_from }

const left = 78.0
const right = 510.0
const top = 72.0
const bottom = 272.0
const tube_x = 54.0

// Minutes run across, and temperature runs up.
data Axes { time: Scale, warmth: Scale }

fn Axes.y(self, warmth: Int) -> F64 { @warmth.at(F64(warmth)) }

fn warmths_shown(job: Job) -> (Int, Int) {
  coldest = min(job.shop, job.part.warmth - job.part.leeway)
  hottest = max(job.shop, job.part.warmth + job.part.leeway)
  margin = max((hottest - coldest) / 8, celsius)
  (coldest - margin, hottest + margin / 2)
}

fn minutes_shown(sheet: Sheet) -> Int {
  wait = if awaited_part(sheet) is some(part) { minutes_until(sheet.job, part) } else { 0.0 }
  max(4 * sheet.job.half_life, (1.7 * wait).ceil().to_int() else panic("every wait ends"))
}

fn axes_for(sheet: Sheet) -> Axes {
  (coldest, hottest) = warmths_shown(sheet.job)
  Axes {
    time: Scale { from: 0.0, to: F64(minutes_shown(sheet)), start: left, end: right },
    warmth: Scale { from: F64(coldest), to: F64(hottest), start: bottom, end: top },
  }
}

const curve_steps = 80

// The points that a part passes through, if it starts `offset` from the guess.
fn curve(job: Job, axes: Axes, offset: Int) -> List<Text> {
  List.filled_by(curve_steps + 1, step => {
    minutes = axes.time.to * F64(step) / F64(curve_steps)
    warmth = F64(job.shop) + F64(job.part.warmth + offset - job.shop) * share_left(job, minutes)
    "{axes.time.at(minutes).to_fixed(2)},{axes.warmth.at(warmth).to_fixed(2)}"
  })
}

pub view CoolingFigure(sheet: Sheet) {
  (job, axes) = (sheet.job, axes_for(sheet))
  outline = curve(job, axes, job.part.leeway) + curve(job, axes, -job.part.leeway).reversed()
  shop_y = axes.y(job.shop)
  shop_words_y = if job.part.warmth < job.shop { shop_y - 7.0 } else { shop_y + 16.0 }

  <figure id="cooling-figure">
    <svg
      viewBox="0 0 520 316"
      role="img"
      aria-label="The part’s temperature, closing in on the shop’s as time passes"
    >
      <polygon class="funnel" points={outline.join(" ")}/>
      <polygon class="hatched" opacity="0.35" points={outline.join(" ")}/>
      <polyline class="thick guess" points={curve(job, axes, 0).join(" ")}/>
      <line class="dashed shop" x1={left} x2={right} y1={shop_y} y2={shop_y}/>
      <text class="aside" x={right} y={shop_words_y} text-anchor="end">"the shop"</text>
      <Thermometer sheet={sheet} axes={axes}/>
      <TimeAxis sheet={sheet} axes={axes}/>
      <g class="now">
        <line class="thin" x1={left} x2={left} y1="2" y2={bottom}/>
        <text x={left + 7.0} y="14">"Now the guess is worth {worth(sheet, job)}."</text>
      </g>
      if awaited_job(sheet) is some(awaited) {
        <EndOfWait sheet={sheet} awaited={awaited} axes={axes}/>
      }
    </svg>
    <figcaption>
      <b>"Fig. 2."</b>
      " How far the part must cool. The shading runs from the hottest that it may be to the coldest."
    </figcaption>
  </figure>
}

fn worth(sheet: Sheet, job: Job) -> Text { "± {sheet.length(doubt_from(job, :part_guess))}" }

// The fall in temperature gets a dimension arrow only if there's this much height to draw it in.
const shortest_arrow = 40.0

view EndOfWait(sheet: Sheet, awaited: Job, axes: Axes) {
  x = axes.time.at(minutes_until(sheet.job, awaited.part))
  (from, to) = (axes.y(sheet.job.part.warmth), axes.y(awaited.part.warmth))
  fall = sheet.job.part.warmth - awaited.part.warmth

  <g class="awaited red">
    <path class="dashed" d="M {x} 28 V {bottom} M {tube_x + 5.0} {to} H {x}"/>
    <text x={x + 7.0} y="40">"At {awaited_temperature(sheet, awaited.part)} it is worth"</text>
    <text x={x + 7.0} y="58">"only {worth(sheet, awaited)}."</text>
    if (to - from).abs() >= shortest_arrow {
      <path class="dashed" d="M {tube_x + 5.0} {from} H {x + 5.0}"/>
      <path class="thin arrow" d="M {x} {from} V {to - 4.0 * F64(fall.sign())}"/>
      <text x={x + 7.0} y={(2.0 * from + to) / 3.0 + 5.0}>
        "a {if fall > 0 { "fall" } else { "rise" }} of {awaited_change(sheet, awaited.part)}"
      </text>
    }
    <circle class="solid" cx={x} cy={to} r="3.5"/>
  </g>
}

view Thermometer(sheet: Sheet, axes: Axes) {
  (coldest, hottest) = warmths_shown(sheet.job)
  written = notation(:temperature, sheet.units)

  // The marks are counted from the scale's own zero, and not from the reference.
  reference = written.origin * written.digit
  step = round_step(hottest - coldest, 7, 10 * written.digit)

  <path
    class="thin"
    d="M {tube_x - 5.0} {bottom + 12.0} V {top - 8.0} a 5 5 0 0 1 10 0 V {bottom + 12.0} a 11 11 0 1 1 -10 0"
  />
  <circle class="solid red" cx={tube_x} cy={bottom + 21.8} r="8"/>
  <line
    class="mercury"
    x1={tube_x}
    x2={tube_x}
    y1={axes.y(sheet.job.part.warmth)}
    y2={bottom + 16.0}
  />
  <text class="aside" x={tube_x - 10.0} y={top - 22.0}>{written.symbol}</text>
  for mark in multiples(step, coldest + reference, hottest + reference) {
    y = axes.y(mark - reference)
    <line class="thin" x1={tube_x - 12.0} x2={tube_x - 5.0} y1={y} y2={y}/>
    <text class="degrees" x={tube_x - 17.0} y={y} dy="5" text-anchor="end">
      {written.short(mark - reference)}
    </text>
  }
}

view TimeAxis(sheet: Sheet, axes: Axes) {
  span = minutes_shown(sheet)

  <line class="thick" x1={left} x2={right} y1={bottom} y2={bottom}/>
  for minutes in multiples(round_step(span, 7, 1), 0, span) {
    x = axes.time.at(F64(minutes))
    <line class="thin" x1={x} x2={x} y1={bottom} y2={bottom + 5.0}/>
    <text class="minutes" x={x} y={bottom + 22.0} text-anchor="middle">"{minutes}"</text>
  }
  <text class="aside" x={right} y={bottom + 40.0} text-anchor="end">"minutes from now"</text>
}
