// A curve of how far the budget would bring the forecast down.
import ../analysis
import ../rules/curve { Stop }
import ../rules/risk { Risk }
import ../words/figures

const plot_width = 280.0
const plot_height = 150.0

// More dots than this would run together, so then only the funding line gets one.
const max_dots = 25

fn x_of(spent: Int, whole: Int) -> F64 { (plot_width * F64(spent) / F64(whole)).round_to(1) }

fn y_of(risk: Risk, top: Risk) -> F64 { (plot_height * (1.0 - F64(risk) / F64(top))).round_to(1) }

fn outline(stops: [Stop], whole: Int, top: Risk) -> Text {
  stops.map(stop => "{x_of(stop.spent, whole)},{y_of(stop.risk, top)}").join(" ")
}

pub view BudgetCurve(stops: List<Stop>) {
  [first, .., last] = stops else return
  reached = stops.get(analysis.funding_line) else return
  (whole, top) = (last.spent, first.risk)
  paid = outline(stops[..=analysis.funding_line], whole, top)

  <svg
    viewBox="-36 -10 326 194"
    role="img"
    aria-label="The forecast falls as repairs are funded in order"
  >
    for at, risk in [top, top / 2, 0] key at {
      <line class="rule" x2={plot_width} y1={y_of(risk, top)} y2={y_of(risk, top)}/>
      <text x="-6" y={y_of(risk, top) + 3.5} text-anchor="end">{figures.points(risk)}</text>
    }
    <polygon points="0,{plot_height} {paid} {x_of(reached.spent, whole)},{plot_height}"/>
    <polyline class="all" points={outline(stops, whole, top)}/>
    <polyline class="paid" points={paid}/>
    for at, stop in stops key at {
      if stops.size > max_dots and at != analysis.funding_line { continue }
      <circle
        class.paid={at <= analysis.funding_line}
        cx={x_of(stop.spent, whole)}
        cy={y_of(stop.risk, top)}
        r="3"
      />
    }
    if 0 < analysis.dollars_left < whole {
      <line
        class="limit"
        x1={x_of(analysis.dollars_left, whole)}
        x2={x_of(analysis.dollars_left, whole)}
        y2={plot_height}
      />
    }
    <text y="165">"$0"</text>
    <text x={plot_width} y="165" text-anchor="end">{figures.dollars(whole)}</text>
    <text x={plot_width / 2.0} y="179" text-anchor="middle">
      "Forecast risk, by further spending"
    </text>
  </svg>
  <p id="verdict">{verdict(first, reached, analysis.funding_line)}</p>
}

fn verdict(start: Stop, reached: Stop, count: Int) -> Text {
  if count == 0 { return "No repair is above the funding line." }

  repairs = if count == 1 { "The top repair costs" } else { "The top {count} repairs cost" }
  fall = "from {figures.points(start.risk)} to {figures.points(reached.risk)}"
  "{repairs} {figures.dollars(reached.spent)}, and would take the forecast {fall}."
}
