// The best use of the money that's left, and how it compares.
import ../analysis
import ../changes
import ../downloads { download }
import ../office
import ../rules/curve { buy_down }
import ../rules/plan { Plan }
import ../rules/ranking { funding_line }
import ../rules/risk { Risk }
import ../words/empty_plan { why_empty }
import ../words/figures
import ../words/funding { can_fund }
import ../words/report { plan_csv }
import ./marks { Marks }
import ./plan_list { PlanList }

pub view PlanScreen() {
  <title>"Plan · Dam Repair Priority Board"</title>
  <header>
    <hgroup>
      <h1>"What's the best use of the money?"</h1>
      <p>
        "The plan is the mix of proposed and studied repairs that gives the lowest forecast for what's left of the "
        <a href="/">"budget"</a>"."
      </p>
    </hgroup>
  </header>
  if analysis.best_plan is some(best) { <Figures best={best}/> } else { <Shortfall/> }
  <LeftOut/>
  <div class="halves">
    <Repairs/>
    <Marks/>
  </div>
}

view Shortfall() {
  required = analysis.shortfall + analysis.dollars_to_plan

  <p id="shortfall" class="alert danger" role="status">
    <strong>"There's no plan: the budget is {figures.dollars(analysis.shortfall)} short."</strong>
    " It's {figures.dollars(office.portfolio.budget)}, and {figures.dollars(analysis.committed)} is funded or built"
    if required > 0 { ", with {figures.dollars(required)} more required." } else { "." }
  </p>
}

view Figures(best: Plan) {
  if not best.is_best {
    <p id="settled" class="alert warning" role="status">
      <strong>"This plan may not be the best."</strong>
      " There were too many mixes to search, so it's the best that was found."
    </p>
  }
  <div class="card">
    <dl class="stats">
      <div id="cost">
        <dt>"Total cost"</dt>
        <dd>{figures.dollars(best.cost)}</dd>
        <dd>"for {best.entries.size.with_noun("repair", "repairs")}"</dd>
      </div>
      <div id="left-over">
        <dt>"Left over"</dt>
        <dd>{figures.dollars(analysis.dollars_to_plan - best.cost)}</dd>
        <dd>"of {figures.dollars(analysis.dollars_to_plan)} to spend"</dd>
      </div>
      if analysis.register.total() is some(risks) {
        <Forecasts before={risks.forecast} after={best.forecast}/>
      } else {
        <div id="before" class="is-unknown">
          <dt>"Forecast"</dt><dd>"Unknown"</dd><dd>"No dam is assessed"</dd>
        </div>
      }
    </dl>
  </div>
}

view Forecasts(before: Risk, after: Risk) {
  live line =
    buy_down(before, analysis.ranked)[funding_line(analysis.ranked, analysis.dollars_to_plan)]

  <div id="before">
    <dt>"Forecast before"</dt><dd>{figures.points(before)}</dd><dd>"points a year"</dd>
  </div>
  <div id="after">
    <dt>"Forecast after"</dt><dd>{figures.points(after)}</dd><dd>"once all of it is funded"</dd>
  </div>
  <div id="line">
    <dt>"Funding line reaches"</dt>
    <dd>{figures.points(@line.risk)}</dd>
    <dd>"for {figures.dollars(@line.spent)}"</dd>
  </div>
  if analysis.has_marks and analysis.unmarked_plan is some(unmarked) {
    <div id="unmarked">
      <dt>"Without marks"</dt>
      <dd>{figures.points(unmarked.forecast)}</dd>
      <dd>
        "for {figures.dollars(unmarked.cost)}"
        if not unmarked.is_best { ", and may not be the best" }
      </dd>
    </div>
  }
}

view LeftOut() {
  if analysis.register.unassessed.is_empty() { return }

  <div class="unassessed">
    <p>
      <strong>"Unassessed, and left out of the forecasts and benefits: "</strong>
      for at, dam in analysis.register.unassessed key dam.id {
        if at > 0 { ", " }
        <a href="/dams/{dam.id}">{dam.name}</a>
      }
      ". An unassessed dam's risk is unknown, so its repairs are in the plan only if they're required."
    </p>
  </div>
}

view Repairs() {
  live is_fundable = analysis.best_plan is some(best) and can_fund(best)
  live has_repairs = analysis.best_plan is some(best) and not best.entries.is_empty()

  fn download_csv() {
    download("repair-plan.csv", plan_csv(office.portfolio, analysis.best_plan else return))
  }

  <div class="card stack">
    <div class="row">
      <h2>"The plan"</h2>
      <button class="end" disabled={not @has_repairs} on.click={download_csv()}>
        "Download as CSV"
      </button>
      <button class="primary" disabled={not @is_fundable} on.click={await changes.fund_plan()}>
        "Fund the plan"
      </button>
    </div>
    match analysis.best_plan {
      none => <p class="empty">
        "There can be no plan until the budget covers what's funded, built and required."
      </p>
      some(best) if best.entries.is_empty() => <p id="why-empty" class="empty">
        "The plan is empty. {why_empty(office.portfolio.dams, analysis.dollars_to_plan, best.is_best)}"
      </p>
      some(best) => <PlanList entries={best.entries}/>
    }
    if @has_repairs and not @is_fundable {
      <small class="muted">"Nothing here can be funded until it has been studied."</small>
    }
  </div>
}
