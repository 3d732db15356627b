// What a file has to get right that a stored board doesn't. Offices write files with their own
// scripts, and reading one as JSON would skip a misspelled field and fill in a missing confidence.
import json

// A `place` is a path such as dams[0].modes[2].
pub type Flaw =
  | unknown_field(name: Text, place: Text)
  | no_confidence(place: Text)
  | stray_mark(place: Text)
  | damaged

// What a value in the file stands for. A `plain` one has no fields.
type Shape = board | dam | mode | step | estimate | repair | cut | plain

// What each field that the board knows holds, by itself or in a list. Earlier versions saved
// `is_example`, and a text that was rescued from the browser has stamps.
table held_by(shape: Shape, field: Str) -> Shape? {
  :board    | "budget" or "next_id" or "is_example" => :plain
  :board    | "dams"                                => :dam
  :dam      | "id" or "name" or "about" or "stamp"  => :plain
  :dam      | "modes"                               => :mode
  :dam      | "repairs"                             => :repair
  :mode     | "id" or "name" or "score"             => :plain
  :mode     | "steps"                               => :step
  :step     | "id" or "name"                        => :plain
  :step     | "estimate"                            => :estimate
  :estimate | "chance" or "confidence"              => :plain
  :repair   | "id" or "name" or "cost" or "stage"   => :plain
  :repair   | "mark"                                => :plain
  :repair   | "cuts"                                => :cut
  :cut      | "step" or "percent"                   => :plain
  _         | _                                     => none
}

// An unknown field comes first, since it may be the missing confidence.
pub fn find_flaw(text: Str) -> Flaw? {
  file = json.parse(text) catch _ { return :damaged }
  first_unknown_field(file.root(), :board)
    else first_bare_chance(file.root())
    else first_stray_mark(file.root())
}

fn first_unknown_field(node: json.Node, shape: Shape) -> Flaw? {
  for item in items_of(node) {
    if first_unknown_field(item, shape) is some(flaw) { return flaw }
  }

  for field in node.as_object() else json.no_members {
    inner = held_by(shape, field.name) else return :unknown_field(field.name, place_of(node))
    if first_unknown_field(field.value, inner) is some(flaw) { return flaw }
  }

  none
}

fn first_bare_chance(board: json.Node) -> Flaw? {
  for dam in items_of(board.at("dams")) {
    for mode in items_of(dam.at("modes")) {
      for step in items_of(mode.at("steps")) {
        estimate = step.at("estimate")
        if estimate.at("chance").has_value() and not estimate.at("confidence").has_value() {
          return :no_confidence(place_of(step))
        }
      }
    }
  }

  none
}

// Reading the file would refuse this too, but couldn't say what was wrong.
fn first_stray_mark(board: json.Node) -> Flaw? {
  for dam in items_of(board.at("dams")) {
    for repair in items_of(dam.at("repairs")) {
      if repair.at("mark").has_value()
          and repair.at("stage").as_text() is some("funded" | "built") {
        return :stray_mark(place_of(repair))
      }
    }
  }

  none
}

fn items_of(node: json.Node) -> json.Items { node.as_list() else json.no_items }

fn place_of(node: json.Node) -> Text { node.error("is refused").path }
