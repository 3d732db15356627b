// The budget's card, with a field to type it in, a slider and a curve.
import ../analysis
import ../changes
import ../office
import ../presses
import ../rules/curve { buy_down }
import ../rules/dam { Dollars }
import ../words/typed
import ./budget_curve { BudgetCurve }
import ./budget_slider { BudgetSlider }

pub view Budget() {
  var is_refused = false

  fn set(dollars: Int?) {
    valid = Dollars.of(dollars else -1)
    @is_refused = valid is none
    if valid is some(budget) { changes.set_budget(budget) }
  }

  <div class="card stack">
    <h2>"What the budget buys"</h2>
    <div>
      <BudgetField on.enter={set(typed.read_dollars(value))}/>
      <BudgetSlider on.set={set(value)}/>
      if @is_refused {
        <small class="danger" role="alert">
          "The budget wasn't changed. Write a sum such as 6M or 750,000. {typed.small_sum_rule}"
        </small>
      }
    </div>
    if analysis.register.total() is some(risks) and not analysis.ranked.is_empty() {
      <BudgetCurve stops={buy_down(risks.forecast, analysis.ranked)}/>
    }
  </div>
}

view BudgetField(on.enter: Text) {
  var held: Text? = none

  // A click elsewhere may be what ends the typing, so nothing may move until that's released.
  action enter(text: Text) {
    restart if running

    @held = text
    await until not presses.is_clicking
    @held = none
    await on.enter(text)
  }

  <label class="amount">
    "Budget, including what's funded or built"
    <input value={@held else "${office.budget.with_commas()}"} on.change={enter(value)}/>
  </label>
}
