// The final choice, at the top of a worksheet that it has frozen.
import icons { Icon }
import locale
import ../../src/worksheet { Decision }
import ../../src/worksheets { Sheet }
import ./wording

pub view DecisionCard(sheet: Sheet, decision: Decision) {
  <div class="decision">
    <Icon name={icons.lock}/>
    <div>
      <h2>"We chose {wording.option(sheet.figures, decision.option_id)}"</h2>
      <p class="prose">{decision.reason}</p>
      <small>
        "Decided by {wording.person(sheet, decision.chief_id)} on {locale.date_time(decision.made)}. The figures are frozen as they stood."
      </small>
    </div>
  </div>
}
