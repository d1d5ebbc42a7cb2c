// The tab where the team plans what to find out, within a budget of days.
import ../../src/worksheets { Sheet }
import ./approving { SuggestionSection }
import ./budget_section { BudgetSection }
import ./finished_investigations { FinishedInvestigations }
import ./open_investigations { OpenInvestigations }

pub view InvestigationsTab(sheet: Sheet) {
  <BudgetSection sheet={sheet}/>
  if sheet.decision is none { <SuggestionSection sheet={sheet}/> }
  <OpenInvestigations sheet={sheet}/>
  <FinishedInvestigations sheet={sheet}/>
}
