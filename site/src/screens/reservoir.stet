// Draws a dam's risk as the water behind it. Each repair drains a layer of its own.
import ../rules/dam { Dam }
import ../rules/ledger { Line, ledger }
import ../rules/risk { Outlook, Risk }
import ../words/figures

// The water is 100 units deep, so a layer's height is its percentage of the unrepaired risk.
pub view Reservoir(dam: Dam, risks: Outlook) {
  live lines = ledger(dam)

  <figure>
    <svg
      viewBox="0 -16 250 126"
      role="img"
      aria-label="The risk, drawn as layers of water behind a dam"
    >
      for at, line in @lines key at {
        above = @lines[..at].sum(it => it.amount)
        <rect
          class={shade(line, at)}
          y={figures.percent_of(above, risks.unrepaired)}
          width="176"
          height={figures.percent_of(line.amount, risks.unrepaired)}
        />
      }
      <path class="ground" d="M0 -4 C10 0 12 40 26 70 S50 100 70 100 H250 V110 H0 Z"/>
      <path class="wall" d="M166 100 L170 -10 H184 V0 C188 40 204 80 226 100 Z"/>
      <Level label="Today" risk={risks.today} whole={risks.unrepaired} x={24}/>
      if risks.forecast < risks.today {
        <Level label="Forecast" risk={risks.forecast} whole={risks.unrepaired} x={120}/>
      }
    </svg>
    <figcaption>
      <h2>"Who removes which risk"</h2>
      <dl class="ledger">
        for at, line in @lines key at {
          if line.amount == 0 and line.layer != :open { continue }
          <div>
            <dt>
              <i class={shade(line, at)}></i>
              {line.name} if line.layer == :open { <span class="muted">", if built"</span> }
            </dt>
            <dd>{figures.points(line.amount)}</dd>
            <dd class="muted">{figures.share(line.amount, risks.unrepaired)}</dd>
          </div>
        }
        <div class="sum">
          <dt>"Risk with no repairs"</dt><dd>{figures.points(risks.unrepaired)}</dd>
        </div>
      </dl>
    </figcaption>
  </figure>
}

view Level(label: Str, risk: Risk, whole: Risk, x: Int) {
  y = figures.percent_of(whole - risk, whole)

  <line x2="170" y1={y} y2={y}/>
  <text x={x} y={y - 3.0}>"▾ {label}"</text>
}

// Open repairs take turns among three blues, so that neighbors can be told apart.
fn shade(line: Line, at: Int) -> Literal {
  match (line.layer, at % 3) {
    (:built, _) => "drained"
    (:funded, _) => "draining"
    (:left, _) => "deep"
    (:open, 2) => "pale"
    (:open, 0) => "middle"
    (:open, _) => "rich"
  }
}
