// The first screen: where the state stands, and what to fund next.
import locale
import ../analysis
import ../changes
import ../example { is_made_up }
import ../office
import ../words/figures
import ./budget { Budget }
import ./ranking_list { RankingList }
import ./riskiest { Riskiest }

pub view Priorities() {
  <title>"Priorities · Dam Repair Priority Board"</title>
  <div class="hero dark">
    <Scenery/>
    <hgroup>
      <h1>"What should we fix next?"</h1>
      <p>
        "Repairs are ranked by the risk that each would remove per dollar, once those above it are done. "
        <a href="/method">"How it works"</a>
      </p>
    </hgroup>
    <Totals/>
  </div>
  <ExampleNote/>
  <div class="overview">
    <RankingList/>
    <aside><Budget/><Riskiest/></aside>
  </div>
}

// A reservoir and its dam, behind the heading.
view Scenery() {
  <svg class="scenery" viewBox="0 0 520 120" aria-hidden="true">
    <path class="hills" d="M0 120 L110 52 L150 70 L215 18 L290 66 L350 36 L440 84 L520 50 V120 Z"/>
    <path
      class="lake"
      d="M60 120 L100 66 q13 -6 26 0 t26 0 t26 0 t26 0 t26 0 t26 0 t26 0 t26 0 t26 0 t26 0 V120 Z"
    />
    <path class="wall" d="M352 120 L357 48 H376 V60 C380 86 394 106 412 120 Z"/>
    <path class="spill" d="M377 64 C386 88 400 108 424 114 q12 -5 24 0 t24 0 t24 0 t24 0"/>
  </svg>
}

view ExampleNote() {
  made_up = office.portfolio.dams.filter(dam => is_made_up(dam)).map(dam => dam.name)

  if made_up.is_empty() { return }

  <div class="example">
    <p>
      if made_up.size == office.portfolio.dams.size {
        "These dams are made up."
      } else {
        "Some dams are made up, and are counted along with yours: {locale.list(made_up)}."
      }
      if analysis.ranked.any(it => it.repair.name == "Armor the crest") {
        " Try funding “Armor the crest”, and watch what becomes of the log boom."
      }
    </p>
    <button class="link" on.click={changes.start_empty()}>"Start your own board"</button>
  </div>
}

view Totals() {
  live rated = analysis.register.rated.size
  live unassessed = analysis.register.unassessed.size

  <dl class="stats">
    if analysis.register.total() is some(risks) {
      <div id="today">
        <dt>"Risk today"</dt>
        <dd>{figures.points(risks.today)}</dd>
        <dd>"points a year, at {@rated.with_noun("assessed dam", "assessed dams")}"</dd>
      </div>
      <div id="forecast">
        <dt>"Forecast"</dt>
        <dd>{figures.points(risks.forecast)}</dd>
        <dd>"once funded repairs are built"</dd>
      </div>
    } else {
      <div id="today"><dt>"Risk today"</dt><dd>"Unknown"</dd><dd>"No dam is assessed"</dd></div>
    }
    <div id="money" class.is-over={analysis.dollars_left < 0}>
      <dt>
        if analysis.dollars_left < 0 { "Over budget" } else { "Left to spend" }
      </dt>
      <dd>{figures.dollars(analysis.dollars_left.abs())}</dd>
      <dd>"{figures.dollars(analysis.committed)} is funded or built"</dd>
    </div>
    <div id="unassessed" class.is-unknown={@unassessed > 0}>
      <dt>"Unassessed"</dt>
      <dd>{@unassessed.with_noun("dam", "dams")}</dd>
      <dd>
        if @unassessed > 0 {
          "Risk unknown, and not in the totals"
        } else if @rated == 0 {
          "No dam has been entered"
        } else {
          "No estimates are missing"
        }
      </dd>
    </div>
  </dl>
}
