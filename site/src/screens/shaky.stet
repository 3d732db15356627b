// The shaky estimates, and what being wrong about each would do to the ranking.
import locale
import ../analysis
import ../office
import ../rules/credit { Credit }
import ../rules/dam { Id }
import ../rules/doubts { Doubt }
import ../rules/estimate { End }
import ../rules/ranking { funding_line }
import ../words/figures
import ../words/names { full_name }
import ./trial_chart { TrialChart }

pub view ShakyEstimates(step: Id?) {
  live chosen =
    analysis.all_doubts.first_where(it => it.step == step) else analysis.all_doubts.first()

  <title>"Shaky estimates · Dam Repair Priority Board"</title>
  <header>
    <hgroup>
      <h1>"What if an estimate is wrong?"</h1>
      <p>
        "Each shaky estimate is tried at both ends of its range, one at a time. Those that move a repair the farthest come first, and are the ones to study next."
      </p>
    </hgroup>
  </header>
  if @chosen is some(doubt) {
    <div class="sides">
      <ul class="doubts" aria-label="Shaky estimates">
        for other in analysis.all_doubts {
          <Choice doubt={other} is_chosen={other.step == doubt.step}/>
        }
      </ul>
      <Trials doubt={doubt}/>
    </div>
  } else {
    <p class="empty">
      "No estimate of an assessed dam is marked shaky, so there's nothing to try."
    </p>
  }
}

view Choice(doubt: Doubt, is_chosen: Bool) {
  live places = doubt.farthest_move()

  <li>
    <a href="/shaky?step={doubt.step}" aria-current={if is_chosen { "true" }}>
      <strong>{doubt.name}</strong>
      <small>"{office.portfolio.dam_name(doubt.dam)} · {doubt.estimate.confidence.label}"</small>
      <small class="reach" class.is-harmless={@places == 0}>
        if @places == 0 {
          "Moves no repair"
        } else {
          "Moves a repair by {@places.with_noun("place", "places")}"
        }
      </small>
    </a>
  </li>
}

view Trials(doubt: Doubt) {
  live lower = doubts.trial(office.portfolio.dams, doubt.step, :lower)
  live higher = doubts.trial(office.portfolio.dams, doubt.step, :higher)

  <article class="card stack">
    <hgroup>
      <h2>{doubt.name}</h2>
      <p><a href="/dams/{doubt.dam}">{office.portfolio.dam_name(doubt.dam)}</a></p>
    </hgroup>
    <ul class="outcomes">
      <Outcome doubt={doubt} end={:lower} tried={@lower}/>
      <Outcome doubt={doubt} end={:higher} tried={@higher}/>
    </ul>
    if not analysis.ranked.is_empty() {
      <TrialChart doubt={doubt} lower={@lower} higher={@higher}/>
    }
  </article>
}

// Says whether the money would go to other repairs, which is what matters most.
view Outcome(doubt: Doubt, end: End, tried: List<Credit>) {
  live gained = paid_for_only_in(tried, analysis.ranked)
  live lost = paid_for_only_in(analysis.ranked, tried)

  <li>
    <strong>"At {figures.chance(doubt.estimate.at(end))}, "</strong>
    match (@gained, @lost) {
      (some(added), some(dropped)) => "the budget would go to {added} in place of {dropped}."
      (some(added), none) => "the budget would also reach {added}."
      (none, some(dropped)) => "the budget would no longer reach {dropped}."
      (none, none) => "the budget would go to the same repairs."
    }
  </li>
}

// Names the repairs that are above the funding line in one ranking and below it in the other.
fn paid_for_only_in(ranking: [Credit], other: [Credit]) -> Text? {
  in_other = other[..funding_line(other, analysis.dollars_left)].map(it => it.repair.id)
  names = ranking[..funding_line(ranking, analysis.dollars_left)]
    .filter(it => not in_other.has(it.repair.id))
    .map(it => full_name(office.portfolio, it))
  if names.is_empty() { none } else { locale.list(names) }
}
