// A slow model in floats, which shares no arithmetic with the rules.
import ./dam { Dam, Id }

// The risk of some assessed dams in points a year, once the repairs with these ids are done.
pub fn plain_risk(dams: [Dam], done: [Id]) -> F64 {
  var total = 0.0
  for dam in dams {
    cuts = dam.repairs.filter(it => done.has(it.id)).flat_map(it => it.cuts)
    for mode in dam.modes {
      var risk = F64(mode.score else panic("the samples are assessed"))
      for step in mode.steps {
        deepest = cuts.filter(cut => cut.step == step.id).map(cut => cut.percent).max() else 0
        chance = step.estimate?.chance else panic("the samples are assessed")
        risk *= F64(chance) / 1e12 * (1.0 - F64(deepest) / 100.0)
      }

      total += risk
    }
  }

  total
}
