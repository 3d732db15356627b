// Where a repair is proposed, with its cost and the chances that it would cut.
import unicode
import ../changes
import ../office
import ../rules/dam { Cost, Cut, Dam, Id, Mode, Repair }
import ../rules/portfolio { Portfolio, unsaved }
import ../rules/ranking { rank_repairs }
import ../words/figures
import ../words/typed
import ./form_dialog { FormDialog, Mistake, MistakeNote }

pub const new_repair = Repair { id: unsaved, name: "", cost: 1, stage: :proposed, cuts: [] }

// `cuts` has what's been typed beside each step.
data RepairDraft { name: Text, cost: Text, cuts: Map<Id, Text> }

fn draft_of(repair: Repair) -> RepairDraft {
  RepairDraft {
    name: repair.name,
    cost: if repair.id == unsaved { "" } else { "${repair.cost.with_commas()}" },
    cuts: Map.of(repair.cuts, cut => (cut.step, "{cut.percent}")),
  }
}

fn RepairDraft.read(self, dam: Dam, original: Repair) -> Repair fails Mistake {
  name = unicode.trim(@name)
  if name.is_empty() { fail Mistake { message: "Give the repair a name." } }
  cost = Cost.of(typed.read_dollars(@cost) else 0) else fail Mistake {
    message: "Give a cost from $1 to $100B, such as 850k or 1,200,000. {typed.small_sum_rule}",
  }

  var cuts = List<Cut>()
  for step in dam.modes.flat_map(mode => mode.steps) {
    text = @cuts.get(step.id) else continue
    if text.is_blank() or text.trim() == "0" { continue }
    percent = typed.read_cut(text) else fail Mistake {
      message: "The cut to “{step.name}” has to be a whole number from 1 to 99.",
    }

    cuts.push(Cut { step: step.id, percent })
  }

  Repair { ..original, name, cost, cuts }
}

pub view RepairForm(dam: Dam, repair: Repair, on.close) {
  var draft = draft_of(repair)
  var mistake: Mistake? = none
  live latest = office.portfolio.latest(dam) else dam
  live saved = @latest.repairs.first_where(it => it.id == repair.id) else repair

  fn save() {
    entered = @draft.read(@latest, repair) catch found {
      @mistake = found
      return
    }

    if changes.save_repair(dam.identity(), entered) { on.close() }
  }

  <FormDialog
    title={if repair.id == unsaved { "Propose a repair" } else { "Edit a repair" }}
    is_changed={@draft != draft_of(repair)}
    is_outdated={draft_of(@saved) != draft_of(repair)}
    can_delete={repair.id != unsaved}
    on.save={save()}
    on.delete={if await changes.delete(dam, :repair(repair)) { await on.close() }}
    on.close={on.close()}
  >
    <div class="basics">
      <label>
        "Name" <input autofocus placeholder="Widen the spillway" value={edit @draft.name}/>
      </label>
      <label>"Cost" <input placeholder="e.g. 1.2M" value={edit @draft.cost}/></label>
    </div>
    <p class="muted">
      if @latest.modes.is_empty() {
        "Once this dam has a way to fail, you can say which chances the repair would cut."
      } else {
        "By how much would it cut each chance? If two repairs cut the same one, only the deeper cut counts."
      }
    </p>
    for mode in @latest.modes { <CutFields mode={mode} cuts={edit @draft.cuts}/> }
    <p class="preview" role="status">{preview(office.portfolio, @latest, @draft, repair)}</p>
    <MistakeNote mistake={@mistake}/>
  </FormDialog>
}

view CutFields(mode: Mode, edit cuts: Map<Id, Text>) {
  <fieldset>
    <legend>{mode.name}</legend>
    for step in mode.steps {
      <div class="cut">
        <span>{step.name}</span>
        <small>{step.estimate.map(it => figures.chance(it.chance)) else "Missing"}</small>
        <span class="input">
          <span>"−"</span>
          <input
            aria-label="Cut to {step.name}"
            inputmode="numeric"
            value={@cuts.get(step.id) else ""}
            on.input={@cuts[step.id] = value}
          />
          <span>"%"</span>
        </span>
      </div>
    }
  </fieldset>
}

// Tries the repair on a copy of the portfolio, to say where it would rank.
fn preview(take trial: Portfolio, dam: Dam, draft: RepairDraft, original: Repair) -> Text {
  id = if original.id == unsaved { trial.next_id } else { original.id }
  trial.save_repair(dam.identity(), draft.read(dam, original)) catch _ { return "" }
  ranked = rank_repairs(trial.dams)
  at = ranked.find_where(it => it.repair.id == id) else return ""
  "It would rank #{at + 1} of {ranked.size}, at {figures.points(ranked[at].value)} per $1M."
}
