// The dams that most need attention, beside the ranking.
import ../analysis
import ../office
import ../parts/risk_bar { RiskBar, RiskLegend }
import ../words/figures

const most_shown = 8

pub view Riskiest() {
  live rated = analysis.register.rated

  <div class="card stack">
    <h2>"Dams by risk today"</h2>
    <ul>
      for dam in analysis.register.unassessed {
        waiting = dam.repairs.count(repair => repair.is_open())
        <li class="unassessed">
          <a href="/dams/{dam.id}">{dam.name}</a>
          <strong>"Unassessed"</strong>
          if waiting > 0 {
            <small>"{waiting.with_noun("repair", "repairs")} can't be ranked yet"</small>
          }
        </li>
      }
      for it in @rated[..min(@rated.size, most_shown)] key it.dam.id {
        <li>
          <a href="/dams/{it.dam.id}">{it.dam.name}</a>
          <strong>{figures.points(it.risks.today)}</strong>
          <div><RiskBar today={it.risks.today} forecast={it.risks.forecast}/></div>
        </li>
      }
    </ul>
    if not @rated.is_empty() { <RiskLegend/> }
    if office.portfolio.dams.is_empty() { <a href="/dams">"Add the first dam"</a> }
    if @rated.size > most_shown { <a href="/dams">"See every dam"</a> }
  </div>
}
