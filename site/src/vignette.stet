// An engraving of the part being measured. Each piece is tinted by its temperature.
import ./job { Body, Job }
import ./sheet { Sheet }
import ./units { celsius }

// A difference of this much gets the deepest tint, and the strongest shimmer of heat.
const full_heat = 50 * celsius

fn strength(difference: Int) -> F64 { (F64(difference) / F64(full_heat)).clamp(0.0, 1.0) }

pub view Vignette(sheet: Sheet) {
  job = sheet.job

  <figure id="vignette">
    <svg
      viewBox="0 0 420 176"
      role="img"
      aria-label="A micrometer measuring the {job.feature.name}"
    >
      match job.feature {
        :shaft => <Shaft job={job}/>
        :bore => <Bore job={job}/>
      }
      <text class="aside" x="250" y="26">
        "the part, at {sheet.amount(:temperature, job.part.warmth)}"
      </text>
      <text class="aside" x="250" y="134">
        "the micrometer, at {sheet.amount(:temperature, job.micrometer.warmth)}"
      </text>
    </svg>
  </figure>
}

view Shaft(job: Job) {
  <Shimmer job={job}/>
  <Tinted body={job.part}><circle cx="112" cy="80" r="44"/></Tinted>
  <circle class="hatched" opacity="0.55" cx="112" cy="80" r="44"/>
  <path class="center-line" d="M 112 40 V 120 M 72 80 H 152"/>
  <Tinted body={job.micrometer}><OutsideMicrometer/></Tinted>
  <path class="thin" d="M 245 22 H 190 L 148 50 M 245 130 H 212 L 194 122"/>
}

view OutsideMicrometer() {
  // The anvil and the spindle.
  <path d="M 52 73 H 68 V 87 H 52 Z M 156 73 H 178 V 87 H 156 Z"/>

  // The frame, its panel and its lock.
  <path d="M 56 68 V 88 C 56 148 174 148 174 90 V 66 H 200 Q 206 66 206 72 V 92 C 200 196 28 196 28 92 V 80 Q 28 68 40 68 Z"/>
  <path
    class="hatched"
    opacity="0.7"
    d="M 38 104 C 48 179 180 179 194 104 H 180 C 166 157 62 157 51 104 Z"
  />
  <circle cx="190" cy="80" r="7"/>

  // The sleeve, the thimble and the ratchet.
  <path d="M 206 69 H 272 V 91 H 206 Z M 272 68 L 290 63 H 364 V 97 H 290 L 272 92 Z"/>
  <path d="M 364 75 H 374 V 85 H 364 Z M 374 70 H 398 Q 403 80 398 90 H 374 Z"/>
  <path class="knurled" d="M 320 63 H 358 V 97 H 320 Z M 378 70 H 396 V 90 H 378 Z"/>
  <path class="thin" d="M 210 80 H 272 M 290 63 V 97 M 186 84 L 194 76"/>
  <path
    class="thin"
    d="M 290 94.5 H 320 M 290 91.5 H 320 M 290 87 H 320 M 156 84.5 H 174 M 56 84.5 H 68"
  />
  for mark in 0..15 {
    <path class="thin" d="M {213 + 4 * mark} 80 v {if mark % 2 == 0 { -6 } else { 5 }}"/>
  }
  for mark in -2..=2 { <path class="thin" d="M 272 {80 + 4 * mark} l 11 {mark}"/> }
}

view Bore(job: Job) {
  <Shimmer job={job}/>
  <Tinted body={job.part}><Housing/></Tinted>
  <Housing class="hatched" opacity="0.55"/>
  <path class="center-line" d="M 112 52 V 152 M 26 144 V 176 M 198 144 V 176"/>
  <Tinted body={job.micrometer}><InsideMicrometer/></Tinted>
  <path class="thin" d="M 245 22 H 196 L 164 50 M 245 130 H 146 L 134 115"/>
}

view Housing(...path) {
  <path
    fill-rule="evenodd"
    d="M 10 171 V 150 H 42 V 102 a 70 70 0 0 1 140 0 V 150 H 214 V 171 Z M 58 102 a 54 54 0 0 0 108 0 a 54 54 0 0 0 -108 0"
    ...
  />
}

view InsideMicrometer() {
  <path d="M 76 98 H 62 Q 54 102 62 106 H 76 Z M 150 98 H 162 Q 170 102 162 106 H 150 Z"/>
  <path d="M 76 94 H 108 V 110 H 76 Z M 108 93 L 117 90 H 150 V 114 H 117 L 108 111 Z"/>
  <path class="knurled" d="M 128 90 H 146 V 114 H 128 Z"/>
  <path class="thin" d="M 79 102 H 115 M 108 98 l 7 -1 M 108 106 l 7 1 M 117 90 V 114"/>
  for mark in 0..7 {
    <path class="thin" d="M {81 + 4 * mark} 102 v {if mark % 2 == 0 { -5 } else { 4 }}"/>
  }
}

view Tinted(body: Body, children: view()) {
  <g
    class="tinted"
    class.cold={body.warmth < 0}
    style.--depth="{100.0 * strength(body.warmth.abs())}%"
  >
    children()
  </g>
}

view Shimmer(job: Job) {
  <g class="shimmer red" opacity={strength(2 * (job.part.warmth - job.shop))}>
    for wisp in -2..=2 {
      <path class="thin" d="M {112 + 14 * wisp} {27 + 2 * wisp * wisp} q -5 -4 0 -8 t 0 -8 t 0 -8"/>
    }
  </g>
}
