// The tab where the team plans what to find out, within a budget of days.
import ../../src/worksheets { Sheet }
import ./open_investigations { OpenInvestigations }

pub view InvestigationsTab(sheet: Sheet) {
  <OpenInvestigations sheet={sheet}/>
}
