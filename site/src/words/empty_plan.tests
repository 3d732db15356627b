import ../rules/samples { alder, birch, repair }

fn boom(cost: Int) -> Repair { repair(10, :studied, cost, step: 4, percent: 50) }

fn useless(cost: Int) -> Repair { Repair { ..boom(cost), id: 11, cuts: [] } }

fn barred(cost: Int) -> Repair { Repair { ..boom(cost), id: 12, mark: :ruled_out } }

fn unassessed(cost: Int) -> Dam {
  Dam { ..birch([Repair { ..useless(cost), id: 13 }]), modes: [] }
}

fn why(dams: List<Dam>) -> Text { why_empty(dams, 100, is_best: true) }

expect why([]) == "No repair is proposed or studied."
expect why([alder([Repair { ..boom(1), stage: :funded }])]) == "No repair is proposed or studied."
expect why([alder([barred(1)])]) == "Every proposed or studied repair is ruled out."
expect why([unassessed(1)]) == "Every proposed or studied repair is on an unassessed dam."

expect why([alder([barred(1)]), unassessed(1)])
  == "Every proposed or studied repair is ruled out or on an unassessed dam."

expect why([alder([boom(101), barred(101)])]) == "Nothing fits in the $100 that's left."

expect why([alder([boom(101), barred(100)])])
  == "Every repair that fits in the $100 that's left is ruled out."

expect why([alder([boom(101), useless(100)])])
  == "Nothing that fits in the $100 that's left would lower the forecast."

expect why([alder([useless(100)])])
  == "Nothing that's proposed or studied would lower the forecast."

expect why([alder([useless(100)]), unassessed(1)])
  == "Nothing that's proposed or studied would lower the forecast, leaving aside what's on an unassessed dam."

expect why_empty([alder([useless(100)])], 100, is_best: false)
  == "Nothing was found that fits in the $100 that's left and lowers the forecast."
