import ./advice { caution, early_look, headline, instruction, reason }
import ./sheet { Sheet }

pub view Decision(sheet: Sheet) {
  <section id="decision">
    <aside class="note">
      "The tool moves on the radius, and the diameter changes by twice as much. Know which of the two your dial reads."
    </aside>
    <h2>"5. To cut or to wait."</h2>
    <p class="reason">{reason(sheet)}</p>
    <p class="conclusion">
      <b>{headline(sheet.verdict(), sheet.job.feature)}</b> " {instruction(sheet)}"
      if caution(sheet) is some(words) { " " <em>{words}</em> }
      if early_look(sheet) is some(words) { " {words}" }
    </p>
  </section>
}
