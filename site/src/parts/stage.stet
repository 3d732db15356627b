// A repair's stage, and the button that moves it on.
import ../changes
import ../presses { is_first_click }
import ../rules/dam { Identity, Repair, Stage }
import ../rules/stages { next_stage }

pub view StageBadge(stage: Stage) {
  <span class="badge stage" data-stage={stage.name}>{stage.label}</span>
}

pub view AdvanceButton(dam: Identity, repair: Repair) {
  to = next_stage(repair.stage) else return

  <button
    class="small"
    class.primary={to == :funded}
    aria-label="{verb(to)}: {repair.name}"
    on.click={if is_first_click(event) { changes.move_repair(dam, repair, to) }}
  >
    {verb(to)}
  </button>
}

table verb(to: Stage) -> Str {
  :proposed => "Propose"
  :studied  => "Mark studied"
  :funded   => "Fund"
  :built    => "Mark built"
}
