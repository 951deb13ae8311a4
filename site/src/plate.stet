import ./advice { caution, headline, instruction }
import ./sheet { Sheet }

// The answer, which stays in sight while she changes the numbers.
pub view Plate(sheet: Sheet) {
  <div class="plate verdict-{sheet.verdict().name}">
    <div class="pinned">
      <div class="answer">
        <h2>"Answer."</h2>
        <p class="headline" role="status">{headline(sheet.verdict(), sheet.job.feature)}</p>
      </div>
    </div>
    <div class="advice">
      <p class="instruction">{instruction(sheet)}</p>
      if caution(sheet) is some(words) { <p class="caution">{words}</p> }
    </div>
  </div>
}
