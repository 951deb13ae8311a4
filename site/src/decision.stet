import ./advice { caution, early_look, headline, instruction, reason }
import ./desk
import ./job { Dial }
import ./number { Number }
import ./sheet { Sheet }

pub view Decision(sheet: Sheet) {
  <section id="decision">
    <aside class="note">
      "The tool moves on the radius, and the diameter changes by twice as much. Know which of the two your dial reads."
    </aside>
    <h2>"5. To cut or to wait."</h2>
    // This comes first, so that its number stays under her hand as the words below it change.
    <HerDial dial={sheet.job.dial}/>
    <p class="reason">{reason(sheet)}</p>
    <p class="conclusion">
      <b>{headline(sheet.verdict(), sheet.job.feature)}</b> " {instruction(sheet)}"
      if caution(sheet) is some(words) { " " <em>{words}</em> }
      if early_look(sheet) is some(words) { " {words}" }
    </p>
  </section>
}

table describe(dial: Dial) -> Str {
  :not_given => "not given"
  :diameter  => "reads the diameter"
  :radius    => "reads the radius"
}

view HerDial(dial: Dial) {
  <p class="dial">
    if dial == :not_given { "Your cross-slide’s dial is " } else { "Your cross-slide’s dial " }
    <span class="unbroken">
      <select aria-label="Dial" value={dial} on.change={desk.set_dial(value)}>
        for choice in Dial.all { <option value={choice.name}>{describe(choice)}</option> }
      </select>
      if dial == :not_given { "." } else { "," }
    </span>
    if dial != :not_given {
      " and one graduation is " <Number entry={:graduation} stop="."/>
    }
  </p>
}
