// What a first visit shows. The dams, the places and the numbers are all made up.
import ./rules/dam { Cut, CutPercent, Dam, Id, Mode, Repair, Score, Stage, Step }
import ./rules/estimate { Confidence, Estimate }
import ./rules/portfolio { Portfolio }
import ./words/typed

pub const example = Portfolio {
  budget: 6_000_000,
  dams: [harlow(), cutler(), stillwater(), juniper(), tannery(), osprey(), wickett()],
  next_id: 800,
}

// A dam that someone has given another name is taken to be their own.
pub fn is_made_up(dam: Dam) -> Bool { example.dam(dam.id)?.name == dam.name }

fn step(id: Id, name: Str, chance: Str, confidence: Confidence = :firm) -> Step {
  Step {
    id,
    name,
    estimate: typed.read_chance(chance).map(it => Estimate { chance: it, confidence }),
  }
}

fn mode(id: Id, name: Str, score: Score, steps: List<Step>) -> Mode {
  Mode { id, name, score, steps }
}

fn repair(id: Id, name: Str, thousands: Int, stage: Stage, cuts: [(Id, CutPercent)]) -> Repair {
  Repair {
    id,
    name,
    cost: thousands * 1000,
    stage,
    cuts: cuts.map(it => Cut { step: it.0, percent: it.1 }),
  }
}

fn harlow() -> Dam {
  Dam {
    id: 100,
    name: "Harlow Reservoir",
    about: "Earthfill, built in 1931, two miles above Millbrook",
    modes: [
      mode(110, "Overtopping in a flood", 900, [
        step(111, "A flood fills the reservoir", "1%"),
        step(112, "Debris blocks the spillway", "40%", :shaky),
        step(113, "Overflow cuts through the crest", "80%"),
      ]),
      mode(120, "Erosion along the outlet pipe", 1000, [
        step(121, "A leak opens beside the pipe", "1 in 200"),
        step(122, "The leak carries soil away", "30%"),
        step(123, "Nobody notices in time", "50%"),
      ]),
    ],
    repairs: [
      repair(151, "Install a log boom", 600, :studied, [(112, 50)]),
      repair(152, "Widen the spillway", 2400, :studied, [(112, 90)]),
      repair(153, "Armor the crest", 1500, :studied, [(113, 75)]),
      repair(154, "Add seepage monitors", 150, :built, [(123, 60)]),
    ],
  }
}

fn cutler() -> Dam {
  Dam {
    id: 200,
    name: "Cutler Falls",
    about: "Concrete gravity, built in 1924, beside the Route 9 bridge",
    modes: [
      mode(210, "Gates fail in a flood", 600, [
        step(211, "A flood needs every gate open", "2%"),
        step(212, "A gate hoist jams", "25%"),
        step(213, "Overflow undermines the toe", "50%"),
      ]),
      mode(220, "Sliding in an earthquake", 800, [
        step(221, "A strong earthquake strikes", "1 in 2,000"),
        step(222, "A block slides on its joint", "25%"),
      ]),
    ],
    repairs: [
      repair(251, "Replace the gate hoists", 750, :studied, [(212, 80)]),
      repair(252, "Pave the toe apron", 1100, :proposed, [(213, 70)]),
      repair(253, "Anchor the blocks", 3200, :proposed, [(222, 90)]),
    ],
  }
}

fn stillwater() -> Dam {
  Dam {
    id: 300,
    name: "Stillwater Lake",
    about: "Hydraulic fill, built in 1912, above the county hospital",
    modes: [
      mode(310, "Liquefaction in an earthquake", 1000, [
        step(311, "A strong earthquake strikes", "1 in 500"),
        step(312, "The loose fill liquefies", "30%", :very_shaky),
        step(313, "The crest slumps below the lake", "90%"),
      ]),
      mode(320, "Piping through the foundation", 700, [
        step(321, "Sand boils form at the toe", "1%"),
        step(322, "A pipe works back to the lake", "20%"),
      ]),
    ],
    repairs: [
      repair(351, "Build a filter berm", 900, :funded, [(322, 85)]),
      repair(352, "Lower the lake by six feet", 450, :proposed, [(313, 60), (321, 30)]),
      repair(353, "Densify the fill", 3800, :studied, [(312, 90)]),
    ],
  }
}

fn juniper() -> Dam {
  Dam {
    id: 400,
    name: "Juniper Gap",
    about: "Rockfill, built in 1958, above orchards and a campground",
    modes: [
      mode(410, "The spillway chute washes out", 350, [
        step(411, "The spillway runs for days", "5%"),
        step(412, "Water lifts a slab", "20%"),
        step(413, "Erosion reaches the reservoir", "25%"),
      ]),
    ],
    repairs: [repair(451, "Anchor and seal the slabs", 1200, :studied, [(412, 80)])],
  }
}

fn tannery() -> Dam {
  Dam {
    id: 500,
    name: "Tannery Pond",
    about: "Stone masonry, built in 1889, in downtown Ashby",
    modes: [
      mode(510, "The old sluice collapses", 120, [
        step(511, "The timber sluice gives way", "4%"),
        step(512, "The wall unravels around it", "15%", :shaky),
      ]),
    ],
    repairs: [repair(551, "Plug the sluice", 120, :studied, [(511, 95)])],
  }
}

fn osprey() -> Dam {
  Dam {
    id: 600,
    name: "Osprey Creek",
    about: "Earthfill, built in 1967, above farmland",
    modes: [
      mode(610, "The downstream slope slides", 250, [
        step(611, "A wet spring soaks the slope", "10%"),
        step(612, "The slope slips", "10%"),
        step(613, "The slide takes the crest", "40%"),
      ]),
    ],
    repairs: [
      repair(651, "Lay toe drains", 450, :built, [(612, 75)]),
      repair(652, "Flatten the slope", 800, :proposed, [(612, 90), (613, 50)]),
    ],
  }
}

fn wickett() -> Dam {
  Dam {
    id: 700,
    name: "Wickett Mill",
    about: "Timber crib, of unknown age, above a new subdivision",
    modes: [
      mode(710, "The crib breaks up in a flood", 400, [
        step(711, "A flood tops the crib", "5%"),
        step(712, "Rotten timbers give way", ""),
      ]),
    ],
    repairs: [repair(751, "Buttress the crib with rock", 500, :proposed, [(712, 80)])],
  }
}
