// What a repair's card says, and the buttons that move it.
import icons { Icon }
import ../analysis
import ../changes
import ../presses { is_first_click }
import ../rules/dam { Dam, Repair }
import ../rules/purchases { Purchase }
import ../rules/stages { previous_stage }
import ../words/bought
import ../words/figures
import ./mark { MarkBadge }
import ./stage { AdvanceButton, StageBadge }

// A repair has a `purchase` once it's funded.
pub view RepairCard(
  dam: Dam,
  repair: Repair,
  purchase: Purchase?,
  shows_stage: Bool = false,
  on.edit,
) {
  <div class="repair">
    <h3>{repair.name}</h3>
    <p class="facts">
      if shows_stage {
        <StageBadge stage={repair.stage}/>
      } else {
        <a href="/dams/{dam.id}">{dam.name}</a>
      }
      <span>{figures.dollars(repair.cost)}</span>
      <MarkBadge mark={repair.mark}/>
    </p>
    <p class="effect" class.is-unknown={not dam.is_assessed()}>{effect(dam, repair, purchase)}</p>
    <footer>
      <button
        class="ghost icon small edit"
        aria-label="Edit {repair.name}"
        data-tip="Edit"
        on.click={on.edit()}
      >
        <Icon name={icons.pencil}/>
      </button>
      if previous_stage(repair.stage) is some(earlier) {
        <button
          class="ghost icon small"
          aria-label="Move back: {repair.name}"
          data-tip="Back to {earlier.name}"
          on.click={
            if is_first_click(event) { changes.move_repair(dam.identity(), repair, earlier) }
          }
        >
          <Icon name={icons.arrow_left}/>
        </button>
      }
      <AdvanceButton dam={dam.identity()} repair={repair}/>
    </footer>
  </div>
}

fn effect(dam: Dam, repair: Repair, purchase: Purchase?) -> Text {
  if purchase is some(it) { return bought.on_card(it) }
  if not dam.is_assessed() { return bought.unknown_benefit }

  place = analysis.places.get(repair.id) else panic("an assessed dam's open repairs are all ranked")
  "#{place.number}, at {figures.points(place.value)} per $1M"
}
