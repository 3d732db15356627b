// Takes the board out of this browser, and brings another in.
import browser
import icons { Icon }
import json
import uploads
import widgets/dialog
import widgets/menus
import ../changes
import ../downloads { download }
import ../office
import ../rules/board_file { Flaw }
import ../rules/portfolio
import ../words/report { purchases_csv, ranking_csv }

pub view FileMenu() {
  var is_opening = false

  <menus.Menu class="ghost" aria-label="File">
    view label() {
      <Icon name={icons.folder_open}/><span class="wide-only">"File"</span>
    }
    <menus.MenuItem on.click={save_board()}>"Save the board to a file"</menus.MenuItem>
    <menus.MenuItem on.click={@is_opening = true}>"Open a saved board"</menus.MenuItem>
    <menus.MenuItem on.click={download("repair-ranking.csv", ranking_csv(office.portfolio))}>
      "Download the ranking as CSV"
    </menus.MenuItem>
    <menus.MenuItem on.click={download("funded-and-built.csv", purchases_csv(office.portfolio))}>
      "Download funded and built repairs as CSV"
    </menus.MenuItem>
    <menus.MenuItem on.click={changes.start_empty()}>"Start an empty board"</menus.MenuItem>
    <menus.MenuItem on.click={changes.load_example()}>"Load the example"</menus.MenuItem>
  </menus.Menu>
  if @is_opening { <OpenDialog on.close={@is_opening = false}/> }
}

// A stamp means nothing outside this browser.
fn save_board() {
  download("dam-board.json", json.encode(office.portfolio.with_stamp(none)))
}

view OpenDialog(on.close) {
  var flaw: Flaw? = none

  action open(files: List<File>) {
    restart if running

    text = await Files.read_text(files.first() else return) else ""
    opened = portfolio.from_file(text) catch found {
      @flaw = found
      return
    }

    changes.replace_portfolio(
      opened,
      "Opened a board of {opened.dams.size.with_noun("dam", "dams")}.",
    )
    await on.close()
  }

  <dialog.Dialog aria-label="Open a saved board" on.close={on.close()}>
    <div class="stack">
      <h2>"Open a saved board"</h2>
      <p>
        "It will replace the one that's here. Undo brings this one back, until you leave the page."
      </p>
      <uploads.DropZone class="empty" on.files={open(value)}>
        <p>"Drop the file here"</p>
        <uploads.FileButton accept=".json,application/json" multiple={false} on.files={open(value)}>
          "Choose a file"
        </uploads.FileButton>
      </uploads.DropZone>
      if @flaw is some(flaw) {
        <p class="alert danger" role="alert">"{explain(flaw)} Nothing was changed."</p>
      }
      <button on.click={on.close()}>"Cancel"</button>
    </div>
  </dialog.Dialog>
}

fn explain(flaw: Flaw) -> Text {
  match flaw {
    :unknown_field(name, "") => "That file has a field that the board doesn't know: “{name}”."
    :unknown_field(name, place) =>
      "That file has a field that the board doesn't know: “{name}”, in {place}."
    :no_confidence(place) => "That file has a chance with no confidence, in {place}."
    :stray_mark(place) => "That file has a mark on a funded or built repair, in {place}."
    :damaged => "That isn't a saved board, or it's damaged."
  }
}
