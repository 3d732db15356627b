// Tries each budget that passes under the thumb, and sets the one where it's let go.
import ../analysis
import ../changes
import ../office
import ../presses
import ../rules/dam { max_dollars }
import ../words/figures

const slider_step = 50_000

pub view BudgetSlider(on.set: Int) {
  var canceled_slides = 0
  live arrival = presses.since_appearing()
  live everything = analysis.committed + analysis.ranked.sum(it => it.repair.cost)
  live most = min(max(@everything, office.portfolio.budget).round_up(slider_step), max_dollars)

  // Having this handler also gets a typed budget entered first, so that it doesn't follow the
  // slide.
  fn begin_slide(press: EventHandle) {
    if @arrival.is_early(press) {
      cancel_slide()
      changes.show_refusal(:not_yet_shown)
    }
  }

  // A thumb that's dropped where it began gets no change event, though it has rounded the budget.
  fn let_go() {
    if office.budget != office.portfolio.budget { on.set(office.budget) }
  }

  // The thumb jumps to a finger before the browser knows that it's scrolling, and a change event
  // follows when the finger lifts. A new key replaces the slider, so that never comes.
  fn cancel_slide() {
    office.try_budget(none)
    @canceled_slides += 1
  }

  <input
    key={@canceled_slides}
    type="range"
    aria-label="Slide the budget"
    aria-valuetext={figures.dollars(office.budget)}
    min="0"
    max={@most}
    step={slider_step}
    value={office.budget}
    on.input={office.try_budget(value)}
    on.change={on.set(value)}
    on.pointerdown={begin_slide(event.handle)}
    on.pointerup={let_go()}
    on.pointercancel={cancel_slide()}
  />
}
