import json
import ./dam { Dam, Mode, Score, Step }
import ./estimate { Estimate }
import ./portfolio { Portfolio, from_file }
import ./samples { alder, birch, repair }

type Estimates = List<Estimate?> where it.size <= 3

fn board_with(score: Score?, estimates: Estimates) -> Portfolio {
  var dams: List<Dam> = [alder([repair(10, :funded, 100, step: 4, percent: 50)]), birch([])]
  steps =
    List.filled_by(estimates.size, at => Step { id: 12 + at, name: "", estimate: estimates[at] })
  dams[1].modes.push(Mode { id: 11, name: "", score, steps })
  Portfolio { budget: 0, dams, next_id: 20 }
}

// The way to each field of a file, in the order that they're written.
fn paths_in(value: json.Tree, path: List<Text> = []) -> List<List<Text>> {
  var paths = List<List<Text>>()
  if value is :list(items) {
    for at, item in items { paths.append(paths_in(item, path + ["{at}"])) }
  }

  if value is :object(fields) {
    for at, name in fields.names {
      paths.push(path + [name])
      paths.append(paths_in(fields.values[at], path + [name]))
    }
  }

  paths
}

type Slip = misspelled | left_out | extra_field

fn with_slip(take file: json.Tree, path: List<Text>, slip: Slip) -> json.Tree {
  name = path.last() else panic("a path ends at a field")
  _ = file.edit_at(path[..path.size - 1].map(it => it[..]), parent => {
    value = parent.remove(name) else panic("the path came from this file")
    if slip != :left_out { _ = parent.put("{name}x", value) }
    if slip == :extra_field { _ = parent.put(name, value) }
  })

  file
}

test "a file opens with just what it gives, or is refused" (score: Score?, estimates: Estimates) {
  board = board_with(score, estimates)
  good = json.parse(json.encode(board)).tree()
  expect from_file(good.json()) == board

  for path in paths_in(good) {
    for slip in Slip.all {
      file = with_slip(good, path, slip).json()
      may_open = slip == :left_out and (path.last() == "score" or path.last() == "estimate")
      expect from_file(file).map(it => json.sort_keys(json.encode(it)))
        == if may_open { some(json.sort_keys(file)) } else { none }
    }
  }
}
