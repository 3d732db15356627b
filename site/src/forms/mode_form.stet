// Where an engineer enters one way that a dam might fail.
import icons { Icon }
import extra/sortable { Sortable }
import ../changes
import ../office
import ../presses { is_first_click }
import ../rules/dam { Dam, Mode }
import ../rules/estimate { Confidence }
import ../rules/portfolio { unsaved }
import ../rules/risk { mode_risk }
import ../words/figures
import ./form_dialog { FormDialog, Mistake, MistakeNote }
import ./mode_draft { ModeDraft, StepDraft, draft_of }

pub const new_mode = Mode { id: unsaved, name: "", score: none, steps: [] }

pub view ModeForm(dam: Dam, mode: Mode, on.close) {
  var draft = draft_of(mode)
  var mistake: Mistake? = none
  live latest = office.portfolio.latest(dam) else dam
  live saved = @latest.modes.first_where(it => it.id == mode.id) else mode

  fn save() {
    entered = @draft.read() catch found {
      @mistake = found
      return
    }

    if changes.save_mode(dam.identity(), entered) { on.close() }
  }

  <FormDialog
    title={if mode.id == unsaved { "Add a way to fail" } else { "Edit a way to fail" }}
    is_changed={@draft != draft_of(mode)}
    is_outdated={@saved != mode}
    can_delete={mode.id != unsaved}
    on.save={save()}
    on.delete={if await changes.delete(dam, :mode(mode)) { await on.close() }}
    on.close={on.close()}
  >
    <label>
      "Name" <input autofocus placeholder="Overtopping in a flood" value={edit @draft.name}/>
    </label>
    <Steps draft={edit @draft}/>
    <label>
      "Consequence score"
      <input
        class="score"
        aria-label="Consequence score"
        inputmode="numeric"
        value={edit @draft.score}
      />
      <small>"From 1 for minor damage, to 1,000 for many lives lost."</small>
    </label>
    for at, name in losing_a_cut(@latest, @saved, @draft) key at {
      <p class="alert warning">
        "“{name}” cuts a step that you've removed, and will lose that cut."
      </p>
    }
    <p class="preview" role="status">{preview(@draft)}</p>
    <MistakeNote mistake={@mistake}/>
  </FormDialog>
}

view Steps(edit draft: ModeDraft) {
  <fieldset>
    <legend>"Steps, which all have to happen"</legend>
    <small>
      "Give the first a chance per year, and each later one a chance once those before it have happened. Leave out the effect of the repairs on this board. A chance that nobody has estimated can stay blank."
    </small>
    <Sortable
      items={@draft.steps}
      id={step => step.row}
      name={step => if step.name.is_blank() { "Unnamed step" } else { step.name }}
      label="Steps"
      by_handle_only
      on.move={value.apply(edit @draft.steps, step => step.row)}
    >
      view row(step) {
        if @draft.steps.find_where(it => it.row == step.row) is some(at) {
          <StepFields
            number={at + 1}
            step={edit @draft.steps[at]}
            on.remove={@draft.steps.retain(it => it.row != step.row)}
          />
        }
      }
    </Sortable>
    <button type="button" class="small add" on.click={Window.focus("step-{@draft.add_step()}")}>
      <Icon name={icons.plus}/>"Add a step"
    </button>
  </fieldset>
}

view StepFields(number: Int, edit step: StepDraft, on.remove) {
  <div class="step">
    <input
      id="step-{@step.row}"
      aria-label="Step {number}"
      placeholder="What happens"
      value={edit @step.name}
    />
    <input
      aria-label="Chance of step {number}"
      placeholder={if number == 1 { "e.g. 1 in 500" } else { "e.g. 20%" }}
      value={edit @step.chance}
    />
    <select
      aria-label="Confidence in step {number}"
      disabled={@step.chance.is_blank()}
      value={edit @step.confidence}
    >
      for level in Confidence.all {
        <option value={level.name}>
          if level == :firm { {level.label} } else { "{level.label} (up to {level.spread}× off)" }
        </option>
      }
    </select>
    <button
      type="button"
      class="ghost icon"
      aria-label="Remove step {number}"
      on.click={if is_first_click(event) { on.remove() }}
    >
      <Icon name={icons.x}/>
    </button>
  </div>
}

fn losing_a_cut(dam: Dam, mode: Mode, draft: ModeDraft) -> List<Text> {
  removed = mode.steps.map(step => step.id).filter(id => not draft.steps.any(it => it.id == id))
  dam.repairs_that_cut(removed).map(it => it.name)
}

fn preview(draft: ModeDraft) -> Text {
  mode = draft.read() catch _ { return "" }
  risk =
    mode_risk(mode, []) else return "Something is still missing, so the dam will be unassessed."
  "With no repairs, this is a risk of {figures.points(risk)} points a year."
}
