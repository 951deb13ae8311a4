import ./advice { caution, early_look, headline, instruction }
import ./band_figure { BandFigure }
import ./follow_up { FollowUps }
import ./sheet { Sheet }
import ./vignette { Vignette }

// The band and the answer, which stay in sight while she changes the numbers.
pub view Plate(sheet: Sheet) {
  <div class="plate verdict-{sheet.verdict().name}">
    <Vignette sheet={sheet}/>
    <div class="pinned">
      <BandFigure sheet={sheet}/>
      <div class="answer">
        <h2>"Answer."</h2>
        <p class="headline" role="status">{headline(sheet.verdict(), sheet.job.feature)}</p>
      </div>
    </div>
    <div class="advice">
      <p class="instruction">{instruction(sheet)}</p>
      if caution(sheet) is some(words) { <p class="caution">{words}</p> }
      if early_look(sheet) is some(words) { <p class="early-look">{words}</p> }
    </div>
    <FollowUps/>
  </div>
}
