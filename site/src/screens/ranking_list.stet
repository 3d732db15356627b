// The open repairs in order, with a line where the money runs out.
import ../analysis
import ../office
import ../parts/mark { MarkBadge }
import ../parts/stage { AdvanceButton, StageBadge }
import ../parts/sway { SwayNote }
import ../rules/credit { Credit, added_benefit }
import ../rules/dam { Dam }
import ../rules/risk { committed_cuts, deepest_cut }
import ../words/figures

pub view RankingList() {
  <div class="ranking">
    if analysis.ranked.is_empty() {
      <div class="empty">
        <p>
          "There's nothing to rank. Enter the ways that a dam might fail, and propose a repair."
        </p>
        <a class="button primary" href="/dams">"Go to the dams"</a>
      </div>
    } else {
      if analysis.sways.any((_, sway) => sway.rests_on is none) {
        <p id="nudged">
          <strong>"Nudged"</strong>
          " means that a repair's place could change only because shaky estimates move others past it."
        </p>
      }
      <div class="headings" aria-hidden="true">
        <span>"#"</span>
        <span>"Repair"</span>
        <span>"Added benefit per $1M"</span>
        <span>"If an estimate is off"</span>
      </div>
      <ol aria-label="Ranked repairs" tabindex="-1">
        for at, credit in analysis.ranked key credit.repair.id {
          dam = office.portfolio.dam(credit.dam) else continue
          <li>
            if at == analysis.funding_line { <FundingLine/> }
            <Row place={at + 1} credit={credit} dam={dam}/>
          </li>
        }
      </ol>
    }
  </div>
}

view FundingLine() {
  below = analysis.ranked[analysis.funding_line..]

  <p class="funding-line">
    if below.all(it => it.benefit == 0) {
      "Nothing below this line adds any benefit"
    } else if below[0].benefit == 0 {
      "The next repair adds too little to measure"
    } else {
      "The budget runs out here"
    }
  </p>
}

view Row(place: Int, credit: Credit, dam: Dam) {
  live best_value = analysis.ranked.first()?.value else 0
  live shift = analysis.latest_shifts.get(credit.repair.id)
  live places = @shift?.places else 0

  // Two classes take turns, since a slide only plays again if its name changes.
  <div
    class="entry slide-{office.change_count % 2}"
    class.is-beyond={place > analysis.funding_line}
    class.has-shifted={@shift is not none}
    style.--places={@places.clamp(-8, 8)}
  >
    <div class="place">
      {place}
      if @places > 0 { <small class="shift rose">"▲ {@places}"</small> }
      if @places < 0 { <small class="shift fell">"▼ {-@places}"</small> }
    </div>
    <div class="what">
      <h3>{credit.repair.name}</h3>
      <p>
        <a href="/dams/{dam.id}">{dam.name}</a>
        <span class="cost">{figures.dollars(credit.repair.cost)}</span>
        <StageBadge stage={credit.repair.stage}/>
        <MarkBadge mark={credit.repair.mark}/>
      </p>
    </div>
    <div class="worth">
      <div class="gauge">
        <strong class="value">{figures.points(credit.value)}</strong>
        <span class="unit">" per $1M"</span>
        <div class="track">
          <div style.width="{figures.percent_of(credit.value, @best_value)}%"></div>
        </div>
      </div>
      <small>
        if @shift is some(change) and change.value_before != credit.value {
          <span class="was">"Was {figures.points(change.value_before)}. "</span>
        }
        <span class="benefit">{benefit_note(credit, dam)}</span>
      </small>
    </div>
    <div class="sureness"><SwayNote repair={credit.repair.id}/></div>
    <div class="act"><AdvanceButton dam={dam.identity()} repair={credit.repair}/></div>
  </div>
}

// Says how much of what a repair could do has been credited to those above it.
fn benefit_note(credit: Credit, dam: Dam) -> Text {
  if credit.repair.cuts.is_empty() or not dam.is_assessed() { return "Cuts no chance yet" }

  committed = committed_cuts(dam)
  if credit.repair.cuts.all(cut => cut.percent <= deepest_cut(committed, cut.step)) {
    return "Funded or built work already covers it"
  }

  alone = added_benefit(dam, committed, credit.repair)
  if alone == 0 and credit.benefit == 0 { return "Removes too little to measure" }

  (added, if_first) = (figures.points(credit.benefit), figures.points(alone))
  if added == if_first { "Removes {added}" } else { "Removes {added}, or {if_first} if done first" }
}
