// The page's frame, and the address of each screen.
import browser
import icons { Icon }
import router
import widgets/dialog
import widgets/shortcuts
import widgets/toasts
import widgets/tooltips
import ./changes
import ./office
import ./parts/damaged_board { DamagedBoards }
import ./parts/file_menu { FileMenu }
import ./presses
import ./rules/dam { Id }
import ./rules/portfolio { Portfolio }
import ./screens/dam_page { DamPage }
import ./screens/dams { Dams }
import ./screens/method { Method }
import ./screens/plan { PlanScreen }
import ./screens/priorities { Priorities }
import ./screens/repairs { RepairsScreen }
import ./screens/shaky { ShakyEstimates }

// Nothing on any screen deletes a dam, a chain, a repair or a damaged board's text unless the
// person has just agreed.
claim before Portfolio.remove_dam(_, _) { dialog.confirm returned true }
claim before Portfolio.remove_mode(_, _, _) { dialog.confirm returned true }
claim before Portfolio.remove_repair(_, _, _) { dialog.confirm returned true }
claim before damaged_board.discard(_) { dialog.confirm returned true }

// Nor is a plan funded without a yes.
claim before Portfolio.fund(_, _) { dialog.confirm returned true }

// No repair is moved or marked by a press that came before the page had shown the last change.
claim before Portfolio.move_repair(_, _, _, _) { presses.take_timing returned :in_time }
claim before Portfolio.mark_repair(_, _, _, _) { presses.take_timing returned :in_time }
claim before Portfolio.fund(_, _) { presses.take_timing returned :in_time }

// Only these write to storage. Each takes a turn first, so it can't erase another tab's save.
claim never uses Storage.set except [office.save, damaged_board.discard]

type Shortcut = undo | redo

const commands = [
  shortcuts.Command { id: Shortcut.undo, label: "Undo", keys: "mod+z" },
  shortcuts.Command { id: Shortcut.redo, label: "Redo", keys: "mod+shift+z" },
]

view Layout(children: view()) {
  var listener = shortcuts.Listener()

  // A field has an undo of its own.
  fn press(key: KeyEvent) {
    if key.in_text_field { return }
    shortcut = @listener.press(key, commands) else return
    match shortcut {
      :undo => changes.undo()
      :redo => changes.redo()
    }
  }

  <div class="shell" on.keydown={press(event)}>
    <header>
      <a class="brand" href="/">
        <Icon name={icons.dam}/>
        <span class="full-name">"Dam Repair Priority Board"</span>
        <span class="short-name">"Dam repairs"</span>
      </a>
      <nav aria-label="Screens">
        <a href="/" aria-current={current("")}><Icon name={icons.list_ordered}/>"Priorities"</a>
        <a href="/plan" aria-current={current("plan")}>
          <Icon name={icons.clipboard_check}/>"Plan"
        </a>
        <a href="/repairs" aria-current={current("repairs")}>
          <Icon name={icons.hard_hat}/>"Repairs"
        </a>
        <a href="/dams" aria-current={current("dams")}><Icon name={icons.waves}/>"Dams"</a>
        <a href="/shaky" aria-current={current("shaky")}>
          <Icon name={icons.activity}/>"Shaky estimates"
        </a>
      </nav>
      <div class="row tools"><UndoButtons/><FileMenu/></div>
    </header>
    <main class="flow">
      <StorageWarnings/>
      children()
    </main>
    <dialog.ConfirmDialog/>
    <toasts.ToastList/>
    <tooltips.Tooltips/>
  </div>
}

view StorageWarnings() {
  // The board stays in memory from screen to screen, so only leaving the page would lose it.
  task guard_unsaved_board {
    run while office.has_save_failed

    window.on_beforeunload(leaving => leaving.prevent_default())
    await sleep(forever)
  }

  <DamagedBoards/>
  if office.has_save_failed {
    <p class="alert danger" role="alert">
      "This browser couldn't save your last change. Save the board to a file before you leave."
    </p>
  }
}

// A button that has just been disabled gets no click, but it still hears the pointer.
view UndoButtons() {
  <button
    class="ghost icon"
    aria-label="Undo"
    data-tip="Undo"
    disabled={not office.can_undo}
    on.click={changes.undo()}
    on.pointerup={changes.explain_lost_undo()}
  >
    <Icon name={icons.undo_2}/>
  </button>
  <button
    class="ghost icon"
    aria-label="Redo"
    data-tip="Redo"
    disabled={not office.can_redo}
    on.click={changes.redo()}
    on.pointerup={changes.explain_lost_undo()}
  >
    <Icon name={icons.redo_2}/>
  </button>
}

fn current(section: Str) -> Literal? {
  if (router.segments().first() else "") == section { "page" } else { none }
}

view Home() at "/" in Layout { <Priorities/> }

view BestPlan() at "/plan" in Layout { <PlanScreen/> }

view Repairs() at "/repairs" in Layout { <RepairsScreen/> }

view AllDams() at "/dams" in Layout { <Dams/> }

view OneDam(id: Id) at "/dams/{id}" in Layout { <DamPage id={id}/> }

view Shaky(step: Id?) at "/shaky" in Layout { <ShakyEstimates step={step}/> }

view HowItWorks() at "/method" in Layout { <Method/> }

view NotFound() at else in Layout {
  <title>"Not found"</title>
  <div class="empty"><h1>"There's nothing here"</h1><a href="/">"Go to the priorities"</a></div>
}
