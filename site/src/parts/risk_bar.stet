// A dam's risk today, with the part that funded repairs will remove set apart.
import ../analysis
import ../rules/risk { Risk }
import ../words/figures

pub view RiskBar(today: Risk, forecast: Risk) {
  live highest = analysis.register.rated.first()?.risks.today else today

  <div class="risk-bar" aria-hidden="true">
    <div class="stays" style.width="{figures.percent_of(forecast, @highest)}%"></div>
    <div class="goes" style.width="{figures.percent_of(today - forecast, @highest)}%"></div>
  </div>
}

pub view RiskLegend() {
  <p class="legend">
    <span><i class="stays"></i>"Stays in the forecast"</span>
    <span><i class="goes"></i>"Funded, not yet built"</span>
  </p>
}
