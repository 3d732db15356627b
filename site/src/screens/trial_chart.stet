// Three rankings side by side, with a thread that follows each repair from one to the next.
import ../analysis
import ../office
import ../rules/credit { Credit }
import ../rules/dam { Id }
import ../rules/doubts { Doubt, places_in }
import ../rules/estimate { Chance }
import ../rules/ranking { funding_line }
import ../words/figures
import ../words/names { full_name }

pub view TrialChart(doubt: Doubt, lower: List<Credit>, higher: List<Credit>) {
  live revalued = Set.of(doubt.moves.filter(it => it.is_revalued).map(it => it.repair))

  <figure>
    <div class="trials">
      <Order
        id="lower"
        title="If lower"
        chance={doubt.estimate.at(:lower)}
        ranking={lower}
        marked={@revalued}
      />
      <Threads left={lower} right={analysis.ranked} marked={@revalued}/>
      <Order
        id="usual"
        title="As estimated"
        chance={doubt.estimate.chance}
        ranking={analysis.ranked}
        marked={@revalued}
      />
      <Threads left={analysis.ranked} right={higher} marked={@revalued}/>
      <Order
        id="higher"
        title="If higher"
        chance={doubt.estimate.at(:higher)}
        ranking={higher}
        marked={@revalued}
      />
    </div>
    <figcaption class="legend">
      <span><i class="key-marked"></i>"Its place rests on this estimate"</span>
      <span><i class="key-paid"></i>"Within the budget"</span>
    </figcaption>
  </figure>
}

view Order(id: HtmlName, title: Str, chance: Chance, ranking: List<Credit>, marked: Set<Id>) {
  live line = funding_line(ranking, analysis.dollars_left)

  <div id={id} class="order">
    <h3>{title} <small>{figures.chance(chance)}</small></h3>
    <ol>
      for at, credit in ranking key credit.repair.id {
        <li
          class.is-marked={marked.has(credit.repair.id)}
          class.is-paid={at < @line}
          tabindex="0"
          data-tip={full_name(office.portfolio, credit)}
        >
          <b>{at + 1}</b>
          <div>
            <span>{credit.repair.name}</span><small>{office.portfolio.dam_name(credit.dam)}</small>
          </div>
        </li>
      }
    </ol>
  </div>
}

// The drawing is one unit high for each row, and is stretched to fit beside the lists.
view Threads(left: List<Credit>, right: List<Credit>, marked: Set<Id>) {
  live places = places_in(right)

  <svg
    viewBox="0 0 2 {left.size}"
    preserveAspectRatio="none"
    style.--rows={left.size}
    aria-hidden="true"
  >
    for at, credit in left key credit.repair.id {
      place = @places.get(credit.repair.id) else continue
      (from, to) = (F64(at) + 0.5, F64(place.number) - 0.5)
      <path class.is-marked={marked.has(credit.repair.id)} d="M0 {from} C1 {from} 1 {to} 2 {to}"/>
    }
  </svg>
}
