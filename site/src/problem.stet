import ./desk
import ./job { Feature }
import ./materials { Material }
import ./number { Number }

// The statement of the problem, which is also the page's form.
pub view Problem() {
  job = desk.sheet.job

  <section id="problem">
    <aside class="note">
      "Every number in "
      <span class="hers">"blue"</span>
      " is yours to change. Drag it sideways, or click it and type."
    </aside>
    <h2>"Problem."</h2>
    <p>
      "A "
      <select aria-label="Shaft or bore" value={job.feature} on.change={desk.set_feature(value)}>
        for feature in Feature.all { <option value={feature.name}>{feature.name}</option> }
      </select>
      if job.feature == :shaft { " of " } else { " in " }
      <MaterialChoice
        label="Part material"
        chosen={job.part.material}
        choices={job.materials_for(:part)}
        on.choose={desk.set_part_material(value)}
      />
      " is to be finished to a diameter between "
      <Number entry={:lower}/>
      " and "
      <Number entry={:upper} stop="."/>
      if job.earlier.is_empty() { " Fresh from the lathe" } else { " Measured again," }
      " it reads " <Number entry={:reading} stop=","/>
      " give or take " <Number entry={:reading_doubt} stop=","/> " on a micrometer of "
      <span class="unbroken">
        <MaterialChoice
          label="Micrometer material"
          chosen={job.micrometer.material}
          choices={job.materials_for(:micrometer)}
          on.choose={desk.set_micrometer_material(value)}
        />
        "."
      </span>
      " The part is at about " <Number entry={:part_warmth} stop=","/>
      " give or take " <Number entry={:part_leeway} stop=","/>
      " and the micrometer at " <Number entry={:micrometer_warmth} stop=","/>
      " give or take " <Number entry={:micrometer_leeway} stop="."/> " "
      <em>"What will it measure once it cools? Should the last cut be taken now?"</em>
    </p>
  </section>
}

view MaterialChoice(label: Str, chosen: Material, choices: [Material], on.choose: Material) {
  <select aria-label={label} value={chosen} on.change={on.choose(value)}>
    for material in choices { <option value={material.name}>{material.label}</option> }
  </select>
}
