// The first screen: where the state stands, and what to fund next.
import ../office
import ../parts/file_menu { start_empty }
import ../words/figures
import ./budget { Budget }
import ./ranking_list { RankingList }
import ./riskiest { Riskiest }

pub view Priorities() {
  <title>"Priorities · Dam Repair Priority Board"</title>
  <header>
    <hgroup>
      <h1>"What should we fix next?"</h1>
      <p>
        "Repairs are ranked by the risk that each would remove per dollar, once those above it are done. "
        <a href="/method">"How it works"</a>
      </p>
    </hgroup>
  </header>
  <Totals/>
  if office.portfolio.is_example { <ExampleNote/> }
  <div class="overview">
    <RankingList/>
    <aside><Budget/><Riskiest/></aside>
  </div>
}

view ExampleNote() {
  <div class="example">
    <p>
      "These dams are made up."
      if office.ranked.any(it => it.repair.name == "Widen the spillway") {
        " Try funding “Widen the spillway”, and watch what becomes of the log boom."
      }
    </p>
    <button class="link" on.click={start_empty()}>"Start your own board"</button>
  </div>
}

view Totals() {
  live rated = office.register.rated.size
  live unassessed = office.register.unassessed.size

  <dl class="stats">
    if office.register.total() is some(risks) {
      <div id="today">
        <dt>"Risk today"</dt>
        <dd>{figures.points(risks.today)}</dd>
        <dd>"points a year, at {@rated.with_noun("assessed dam", "assessed dams")}"</dd>
      </div>
      <div id="forecast">
        <dt>"Forecast"</dt>
        <dd>{figures.points(risks.forecast)}</dd>
        <dd>"once funded repairs are built"</dd>
      </div>
    } else {
      <div id="today"><dt>"Risk today"</dt><dd>"Unknown"</dd><dd>"No dam is assessed"</dd></div>
    }
    <div id="money" class.is-over={office.dollars_left < 0}>
      <dt>
        if office.dollars_left < 0 { "Over budget" } else { "Left to spend" }
      </dt>
      <dd>{figures.dollars(office.dollars_left.abs())}</dd>
      <dd>"{figures.dollars(office.committed)} is funded or built"</dd>
    </div>
    <div id="unassessed" class.is-unknown={@unassessed > 0}>
      <dt>"Unassessed"</dt>
      <dd>{@unassessed.with_noun("dam", "dams")}</dd>
      <dd>
        if @unassessed > 0 {
          "Risk unknown, and not in the totals"
        } else {
          "No estimates are missing"
        }
      </dd>
    </div>
  </dl>
}
