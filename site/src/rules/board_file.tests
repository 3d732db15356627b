import ./dam { Dam, Mark, Mode, Score, Stage, Step }
import ./estimate { Estimate }
import ./portfolio { Portfolio, from_file, from_json }
import ./samples { alder, birch, repair }

type Estimates = List<Estimate?> where it.size <= 3

fn board_with(score: Score?, estimates: Estimates) -> Portfolio {
  var dams: List<Dam> = [alder([repair(10, :funded, 100, step: 4, percent: 50)]), birch([])]
  steps =
    List.filled_by(estimates.size, at => Step { id: 12 + at, name: "", estimate: estimates[at] })
  dams[1].modes.push(Mode { id: 11, name: "", score, steps })
  Portfolio { budget: 0, dams, next_id: 20 }
}

// The way to each field of a file, in the order that they're written.
fn paths_in(value: json.Tree, path: List<Text> = []) -> List<List<Text>> {
  var paths = List<List<Text>>()
  if value is :list(items) {
    for at, item in items { paths.append(paths_in(item, path + ["{at}"])) }
  }

  if value is :object(fields) {
    for at, name in fields.names {
      paths.push(path + [name])
      paths.append(paths_in(fields.values[at], path + [name]))
    }
  }

  paths
}

type Slip = misspelled | left_out | extra_field

fn with_slip(take file: json.Tree, path: List<Text>, slip: Slip) -> json.Tree {
  name = path.last() else panic("a path ends at a field")
  _ = file.edit_at(path[..path.size - 1].map(it => it[..]), parent => {
    value = parent.remove(name) else panic("the path came from this file")
    if slip != :left_out { _ = parent.put("{name}x", value) }
    if slip == :extra_field { _ = parent.put(name, value) }
  })

  file
}

test "a file opens with just what it gives, or is refused" (score: Score?, estimates: Estimates) {
  board = board_with(score, estimates)
  good = json.parse(json.encode(board)).tree()
  expect from_file(good.json()) == board

  for path in paths_in(good) {
    for slip in Slip.all {
      file = with_slip(good, path, slip).json()
      name = path.last() else panic("a path ends at a field")
      if slip != :left_out {
        expect flaw_in(file) is some(:unknown_field(found, _)) and found == "{name}x"
      } else if name == "score" or name == "estimate" {
        expect json.sort_keys(json.encode(from_file(file))) == json.sort_keys(file)
      } else if name == "confidence" {
        expect flaw_in(file) is some(:no_confidence(_))
      } else {
        expect flaw_in(file) == :damaged
      }
    }
  }
}

fn flaw_in(file: Str) -> Flaw? {
  _ = from_file(file) catch flaw { return flaw }
  none
}

test "the first unknown field is named, whatever else is wrong before or after it" {
  file = json.encode(board_with(none, []))
    .replace(`"budget":0`, `"budget":-1`)
    .replace(`,"confidence":"firm"`, "")
    .replace(`"percent"`, `"per_cent"`)
    .replace(`"next_id"`, `"next"`)
  expect flaw_in(file) == :unknown_field("per_cent", "dams[0].repairs[0].cuts[0]")
}

test "a field is known only in its own place, and only once" {
  good = json.encode(board_with(none, []))
  (was, now, flaw) = each(
    (`"about"`, `"is_example":true,"about"`, Flaw.unknown_field("is_example", "dams[0]")),
    (`"budget"`, `"is_example":{"id":1},"budget"`, :unknown_field("id", "is_example")),
    (`"budget"`, `"score":null,"budget"`, :unknown_field("score", "")),
    (`"firm"`, "null", :no_confidence("dams[0].modes[0].steps[0]")),
    (`"confidence"`, `"confidence":"shaky","confidence"`, :damaged),
  )
  expect flaw_in(good.replace(was, now)) == flaw
}

test "a script may write a whole number with a point, and a gap as null" {
  board = board_with(none, [none])
  file = json.encode(board)
    .replace(`"score":800`, `"score":800.0`)
    .replace(`"id":11,`, `"id":11,"score":null,`)
    .replace(`"id":12,`, `"id":12,"estimate":null,`)
  expect from_file(file) == board
}

test "a file may mark only a proposed or studied repair" {
  (stage, mark) = (each(Stage.all), each(Mark.all))
  file = json.encode(board_with(none, []))
    .replace(`"stage":"funded"`, "\"stage\":\"{stage.name}\",\"mark\":\"{mark.name}\"")
  if stage is :proposed | :studied {
    expect from_file(file).dams[0].repairs[0].mark == mark
  } else {
    expect flaw_in(file) == :stray_mark("dams[0].repairs[0]") and from_json(file) is none
  }
}

test "a mark may be null, but not a word that the board doesn't know" {
  board = board_with(none, [])
  good = json.encode(board)
  expect from_file(good.replace(`"stage"`, `"mark":null,"stage"`)) == board
  expect flaw_in(good.replace(`"stage":"funded"`, `"stage":"studied","mark":"maybe"`)) == :damaged
}

test "the text that the browser stores opens as a file" {
  board = board_with(none, []).with_stamp(5)
  expect from_file(json.encode(board)) == board
}
