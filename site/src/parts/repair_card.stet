// What a repair's card says, and the buttons that move it.
import icons { Icon }
import ../changes
import ../office
import ../rules/dam { Dam, Repair }
import ../rules/stages { previous_stage }
import ../words/figures
import ./mark { MarkBadge }
import ./stage { AdvanceButton, StageBadge }

pub view RepairCard(dam: Dam, repair: Repair, shows_stage: Bool = false, on.edit) {
  <div class="repair">
    <h3>{repair.name}</h3>
    <p class="facts">
      if shows_stage {
        <StageBadge stage={repair.stage}/>
      } else {
        <a href="/dams/{dam.id}">{dam.name}</a>
      }
      <span>{figures.dollars(repair.cost)}</span>
      <MarkBadge mark={repair.mark}/>
    </p>
    <p class="effect" class.is-unknown={not dam.is_assessed()}>{effect(dam, repair)}</p>
    <footer>
      <button
        class="ghost icon small edit"
        aria-label="Edit {repair.name}"
        data-tip="Edit"
        on.click={on.edit()}
      >
        <Icon name={icons.pencil}/>
      </button>
      if previous_stage(repair.stage) is some(earlier) {
        <button
          class="ghost icon small"
          aria-label="Move back: {repair.name}"
          data-tip="Back to {earlier.name}"
          on.click={
            if event.click_count <= 1 { changes.move_repair(dam.identity(), repair, earlier) }
          }
        >
          <Icon name={icons.arrow_left}/>
        </button>
      }
      <AdvanceButton dam={dam.identity()} repair={repair}/>
    </footer>
  </div>
}

fn effect(dam: Dam, repair: Repair) -> Text {
  if not dam.is_assessed() { return "Benefit unknown: its dam is unassessed" }
  if office.ranked.find_where(it => it.repair.id == repair.id) is some(at) {
    return "#{at + 1}, at {figures.points(office.ranked[at].value)} per $1M"
  }

  if repair.stage == :built { "Counts in today's risk" } else { "Counts in the forecast only" }
}
