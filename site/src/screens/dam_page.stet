// One dam: its risk, the ways that it might fail, and its repairs.
import ../analysis
import ../forms/dam_form { DamForm }
import ../forms/mode_form { ModeForm, new_mode }
import ../forms/repair_form { RepairForm, new_repair }
import ../office
import ../parts/repair_card { RepairCard }
import ../rules/dam { Dam, Id, Mode, Repair }
import ../rules/purchases { purchases_on }
import ../rules/risk { outlook }
import ../words/figures
import ../words/gaps { gaps }
import ./chain { Chain }
import ./reservoir { Reservoir }

// A form keeps the dam that it was opened on, so its typing stays if another tab deletes that.
type OpenForm = dam(Dam) | mode(Dam, Mode) | repair(Dam, Repair)

pub view DamPage(id: Id) {
  var editing: OpenForm? = none

  if office.portfolio.dam(id) is some(dam) {
    <title>"{dam.name} · Dam Repair Priority Board"</title>
    <header>
      <hgroup><h1>{dam.name}</h1><p>{dam.about}</p></hgroup>
      <button on.click={@editing = :dam(dam)}>"Edit the dam"</button>
    </header>
    <Standing dam={dam}/>
    <Modes dam={dam} on.edit={@editing = :mode(dam, value)}/>
    <Repairs dam={dam} on.edit={@editing = :repair(dam, value)}/>
  } else {
    <title>"No such dam"</title>
    <div class="empty">
      <h1>"This dam isn't on the board"</h1><a href="/">"Go to the priorities"</a>
    </div>
  }
  if @editing is some(form) { <Form form={form} on.close={@editing = none}/> }
}

view Form(form: OpenForm, on.close) {
  match form {
    :dam(dam) => <DamForm key={dam.id} dam={dam} on.close={on.close()}/>
    :mode(dam, mode) => <ModeForm key={mode.id} dam={dam} mode={mode} on.close={on.close()}/>
    :repair(dam, repair) => <RepairForm
      key={repair.id}
      dam={dam}
      repair={repair}
      on.close={on.close()}
    />
  }
}

view Standing(dam: Dam) {
  live place = analysis.register.rated.find_where(it => it.dam.id == dam.id)

  if outlook(dam) is some(risks) and @place is some(at) {
    <div class="card standing">
      <dl class="stats">
        <div id="today">
          <dt>"Risk today"</dt>
          <dd>{figures.points(risks.today)}</dd>
          <dd>"#{at + 1} of {analysis.register.rated.size} assessed"</dd>
        </div>
        <div id="forecast">
          <dt>"Forecast"</dt>
          <dd>{figures.points(risks.forecast)}</dd>
          <dd>"once funded repairs are built"</dd>
        </div>
      </dl>
      <Reservoir dam={dam} risks={risks}/>
    </div>
  } else {
    <div class="unassessed">
      <h2>"Unassessed"</h2>
      <p>
        "This dam's risk is unknown, which doesn't mean low. It and its repairs can be ranked once these gaps are filled."
      </p>
      <ul>
        for at, gap in gaps(dam) key at { <li>{gap}</li> }
      </ul>
    </div>
  }
}

view Modes(dam: Dam, on.edit: Mode) {
  <section>
    <header>
      <h2>"Ways it might fail"</h2>
      <button on.click={on.edit(new_mode)}>"Add a way to fail"</button>
    </header>
    if dam.modes.is_empty() {
      <p class="empty">
        "Describe each way as a chain of steps, such as a flood and then a blocked spillway."
      </p>
    }
    for mode in dam.modes {
      <Chain dam={dam} mode={mode} on.edit={on.edit(mode)}/>
    }
  </section>
}

view Repairs(dam: Dam, on.edit: Repair) {
  live purchases = purchases_on(dam)

  <section>
    <header>
      <h2>"Repairs"</h2>
      <button on.click={on.edit(new_repair)}>"Propose a repair"</button>
    </header>
    if dam.repairs.is_empty() { <p class="empty">"No repair has been proposed."</p> }
    <div class="repairs" tabindex="-1">
      for repair in dam.repairs {
        <div class="card">
          <RepairCard
            dam={dam}
            repair={repair}
            purchase={@purchases.first_where(it => it.repair.id == repair.id)}
            shows_stage
            on.edit={on.edit(repair)}
          />
        </div>
      }
    </div>
  </section>
}
