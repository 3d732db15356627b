// One way to fail, as a row of chances that multiply, with the repairs that cut each.
import icons { Icon }
import ../rules/dam { Dam, Mode, Step }
import ../rules/risk { built_cuts, chance_left, committed_cuts, mode_risk, yearly_chance }
import ../words/figures

pub view Chain(dam: Dam, mode: Mode, on.edit) {
  live built = built_cuts(dam)

  <article class="card mode">
    <header>
      <h3>{mode.name}</h3>
      <button class="ghost small" aria-label="Edit {mode.name}" on.click={on.edit()}>
        <Icon name={icons.pencil}/>"Edit"
      </button>
    </header>
    <ol>
      for at, step in mode.steps { <Link dam={dam} step={step} is_first={at == 0}/> }
      <li class="score" class.is-missing={mode.score is none}>
        <span>"Consequence"</span>
        <strong>{mode.score?.with_commas() else "Missing"}</strong>
      </li>
      <li class="product">
        <span>"Risk today"</span>
        <strong>{mode_risk(mode, @built).map(figures.points) else "Unknown"}</strong>
        if yearly_chance(mode, @built) is some(chance) {
          <small>"Yearly chance {figures.chance(chance)}"</small>
        }
      </li>
    </ol>
  </article>
}

view Link(dam: Dam, step: Step, is_first: Bool) {
  live today = chance_left(step, built_cuts(dam))
  live forecast = chance_left(step, committed_cuts(dam))

  <li class="link" class.is-missing={step.estimate is none}>
    <span>{step.name}</span>
    if step.estimate is some(estimate) {
      <div>
        <strong>{figures.chance(@today)}</strong>
        if is_first { <small>" a year"</small> }
        if estimate.confidence != :firm {
          <span class="badge warning">{estimate.confidence.label}</span>
        }
      </div>
      if @today < estimate.chance {
        <small>"{figures.chance(estimate.chance)} before repairs"</small>
      }
      if @forecast < @today { <small>"{figures.chance(@forecast)} in the forecast"</small> }
    } else {
      <strong>"Missing"</strong>
    }
    for repair in dam.repairs {
      cut = repair.cuts.first_where(it => it.step == step.id) else continue
      <small class="cut" data-stage={repair.stage.name}>
        "−{cut.percent}% {repair.name} ({repair.stage.name})"
      </small>
    }
  </li>
}
