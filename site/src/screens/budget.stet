// The budget, and a curve of how far it would bring the forecast down.
import ../analysis
import ../changes
import ../office
import ../presses
import ../rules/curve { Stop, buy_down }
import ../rules/dam { Dollars, max_dollars }
import ../rules/risk { Risk }
import ../words/figures
import ../words/typed

const slider_step = 50_000

pub view Budget() {
  <div class="card stack">
    <h2>"What the budget buys"</h2>
    <BudgetFields/>
    if analysis.register.total() is some(risks) and not analysis.ranked.is_empty() {
      <Curve stops={buy_down(risks.forecast, analysis.ranked)}/>
    }
  </div>
}

view BudgetFields() {
  var is_refused = false
  var canceled_slides = 0
  var entered: Text? = none
  live arrival = presses.since_appearing()
  live everything = analysis.committed + analysis.ranked.sum(it => it.repair.cost)
  live most = min(max(@everything, office.portfolio.budget).round_up(slider_step), max_dollars)

  fn set(dollars: Int?) {
    valid = Dollars.of(dollars else -1)
    @is_refused = valid is none
    if valid is some(budget) { changes.set_budget(budget) }
  }

  // A press elsewhere is what ends the typing, so nothing may move until that's released.
  action enter(text: Text) {
    restart if running

    @entered = text
    await until not presses.is_clicking
    @entered = none
    set(typed.read_dollars(text))
  }

  // A thumb that's dropped where it began gets no change event, though it has rounded the budget.
  fn let_go() {
    if office.budget != office.portfolio.budget { set(office.budget) }
  }

  // The thumb jumps to a finger before the browser knows that it's scrolling, and a change event
  // follows when the finger lifts. A new key replaces the slider, so that never comes.
  fn cancel_slide() {
    office.try_budget(none)
    @canceled_slides += 1
  }

  // A press from before the slider appeared was meant for another screen. Having this handler also
  // gets a typed budget entered first, so that it doesn't follow the slide.
  fn begin_slide(press: EventHandle) {
    if @arrival.is_early(press) {
      cancel_slide()
      changes.show_refusal(:not_yet_shown)
    }
  }

  <div>
    <label class="amount">
      "Budget, including what's funded or built"
      <input value={@entered else "${office.budget.with_commas()}"} on.change={enter(value)}/>
    </label>
    <input
      key={@canceled_slides}
      type="range"
      aria-label="Slide the budget"
      aria-valuetext={figures.dollars(office.budget)}
      min="0"
      max={@most}
      step={slider_step}
      value={office.budget}
      on.input={office.try_budget(value)}
      on.change={set(value)}
      on.pointerdown={begin_slide(event.handle)}
      on.pointerup={let_go()}
      on.pointercancel={cancel_slide()}
    />
    if @is_refused {
      <small class="danger" role="alert">
        "The budget wasn't changed. Write a sum such as 6M or 750,000. {typed.small_sum_rule}"
      </small>
    }
  </div>
}

const plot_width = 280.0
const plot_height = 150.0

// More dots than this would run together, so then only the funding line gets one.
const max_dots = 25

fn x_of(spent: Int, whole: Int) -> F64 { (plot_width * F64(spent) / F64(whole)).round_to(1) }

fn y_of(risk: Risk, top: Risk) -> F64 { (plot_height * (1.0 - F64(risk) / F64(top))).round_to(1) }

fn outline(stops: [Stop], whole: Int, top: Risk) -> Text {
  stops.map(stop => "{x_of(stop.spent, whole)},{y_of(stop.risk, top)}").join(" ")
}

view Curve(stops: List<Stop>) {
  [first, .., last] = stops else return
  reached = stops.get(analysis.funding_line) else return
  (whole, top) = (last.spent, first.risk)
  paid = outline(stops[..=analysis.funding_line], whole, top)

  <svg
    viewBox="-36 -10 326 194"
    role="img"
    aria-label="The forecast falls as repairs are funded in order"
  >
    for at, risk in [top, top / 2, 0] key at {
      <line class="rule" x2={plot_width} y1={y_of(risk, top)} y2={y_of(risk, top)}/>
      <text x="-6" y={y_of(risk, top) + 3.5} text-anchor="end">{figures.points(risk)}</text>
    }
    <polygon points="0,{plot_height} {paid} {x_of(reached.spent, whole)},{plot_height}"/>
    <polyline class="all" points={outline(stops, whole, top)}/>
    <polyline class="paid" points={paid}/>
    for at, stop in stops key at {
      if stops.size > max_dots and at != analysis.funding_line { continue }
      <circle
        class.paid={at <= analysis.funding_line}
        cx={x_of(stop.spent, whole)}
        cy={y_of(stop.risk, top)}
        r="3"
      />
    }
    if 0 < analysis.dollars_left < whole {
      <line
        class="limit"
        x1={x_of(analysis.dollars_left, whole)}
        x2={x_of(analysis.dollars_left, whole)}
        y2={plot_height}
      />
    }
    <text y="165">"$0"</text>
    <text x={plot_width} y="165" text-anchor="end">{figures.dollars(whole)}</text>
    <text x={plot_width / 2.0} y="179" text-anchor="middle">
      "Forecast risk, by further spending"
    </text>
  </svg>
  <p id="verdict">{verdict(first, reached, analysis.funding_line)}</p>
}

fn verdict(start: Stop, reached: Stop, count: Int) -> Text {
  if count == 0 { return "No repair is above the funding line." }

  repairs = if count == 1 { "The top repair costs" } else { "The top {count} repairs cost" }
  fall = "from {figures.points(start.risk)} to {figures.points(reached.risk)}"
  "{repairs} {figures.dollars(reached.spent)}, and would take the forecast {fall}."
}
