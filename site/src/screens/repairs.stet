// Every repair as a card, in a column for its stage.
import extra/sortable
import widgets/toasts
import ../analysis
import ../changes
import ../forms/repair_form { RepairForm }
import ../office
import ../parts/repair_card { RepairCard }
import ../rules/dam { Dam, Id, Identity, Repair, Stage }
import ../rules/purchases { Purchase, purchases_on, total_of }
import ../words/bought
import ../words/figures

data Card { dam: Identity, repair: Repair, purchase: Purchase? }

fn cards_for(dam: Dam) -> List<Card> {
  purchases = purchases_on(dam)
  dam.repairs.map(repair => Card {
    dam: dam.identity(),
    repair,
    purchase: purchases.first_where(it => it.repair.id == repair.id),
  })
}

// Cards are in the order of the ranking. Those of unassessed dams come first, since at the bottom
// they'd look like the least urgent.
fn cards_by_stage() -> List<List<Card>> {
  places = analysis.places
  cards = office.portfolio.dams.flat_map(cards_for)
    .sorted_by(card => places.get(card.repair.id)?.number else 0)
  Stage.all.map(stage => cards.filter(card => card.repair.stage == stage))
}

table meaning(stage: Stage) -> Str {
  :proposed => "Needs a study first"
  :studied  => "Ready to fund"
  :funded   => "Lowers the forecast"
  :built    => "Lowers today's risk"
}

pub view RepairsScreen() {
  // A form keeps the dam that it was opened on, so its typing stays if another tab deletes that.
  var editing: (Dam, Repair)? = none
  live columns = cards_by_stage()
  live dragging =
    sortable.board(@columns, card => card.repair.id, card => card.repair.name, on.move: drop(value))

  fn drop(move: sortable.Move<Id>) {
    card = copy (@columns[move.from.list].first_where(it => it.repair.id == move.id) else return)
    if move.to.list == move.from.list {
      toasts.show("Cards are put in order for you. Drag one sideways to change its stage.")
    } else {
      changes.move_repair(card.dam, card.repair, Stage.all[move.to.list])
    }
  }

  <title>"Repairs · Dam Repair Priority Board"</title>
  <header>
    <hgroup>
      <h1>"Where does each repair stand?"</h1>
      <p>
        "Drag a card to the next column, or use its buttons. To propose a repair, open its "
        <a href="/dams">"dam"</a>"."
      </p>
    </hgroup>
  </header>
  <div class="board">
    for at, stage in Stage.all key stage {
      <div class="column" data-stage={stage.name}>
        <Heading stage={stage} cards={@columns[at]}/>
        <sortable.Column board={@dragging} index={at} label={stage.label} class="cards">
          view row(card) {
            if analysis.dams_by_id.get(card.dam.id) is some(dam) {
              <RepairCard
                dam={dam}
                repair={card.repair}
                purchase={card.purchase}
                on.edit={@editing = (dam, card.repair)}
              />
            }
          }
        </sortable.Column>
      </div>
    }
  </div>
  if @editing is some((dam, repair)) {
    <RepairForm key={repair.id} dam={dam} repair={repair} on.close={@editing = none}/>
  }
}

view Heading(stage: Stage, cards: List<Card>) {
  live purchases = cards.filter_map(card => card.purchase)

  <header>
    <h2>{stage.label}</h2>
    <span class="total">
      if cards.is_empty() {
        "None"
      } else {
        "{cards.size} for {figures.dollars(cards.sum(it => it.repair.cost))}"
      }
    </span>
    <small>{meaning(stage)}</small>
    if not @purchases.is_empty() {
      total = total_of(@purchases)
      <p class="bought">{bought.in_heading(stage, total)}</p>
      if total.unknown_count > 0 { <p class="left-out">{bought.left_out(total)}</p> }
    }
  </header>
}
