// Compares the rules over many seeds, since in one run chance can outweigh the rule.
import ./grid { Grid }
import ./plan { Plan }
import ./report { percent }
import ./simulation
import ./tally { Ratio, Tally }

pub type Runs = Int where it >= 1, "must be at least 1"

// One measure of both rules, under the same seed.
data Pair { even: Ratio, richest: Ratio }

fn pooled(ratios: [Ratio]) -> Ratio {
  Ratio { part: ratios.sum(ratio => ratio.part), whole: ratios.sum(ratio => ratio.whole) }
}

fn is_below(a: Ratio, b: Ratio) -> Bool { a.part * b.whole < b.part * a.whole }

fn range(ratios: [Ratio]) -> Text {
  var low = ratios[0], high = ratios[0]
  for ratio in ratios {
    if is_below(ratio, low) { low = ratio }
    if is_below(high, ratio) { high = ratio }
  }

  "{percent(low)} to {percent(high)}"
}

fn rows(measure: Str, pairs: [Pair], is_better: fn(Ratio, Ratio) -> Bool) -> List<List<Text>> {
  even = pairs.map(pair => pair.even)
  richest = pairs.map(pair => pair.richest)
  even_wins = pairs.count(pair => is_better(pair.even, pair.richest))
  richest_wins = pairs.count(pair => is_better(pair.richest, pair.even))
  [
    ["{measure}, overall", percent(pooled(even)), percent(pooled(richest))],
    ["{measure}, range", range(even), range(richest)],
    ["{measure}, runs won", even_wins.with_commas(), richest_wins.with_commas()],
  ]
}

fn summary(recoveries: [Pair], dilutions: [Pair]) -> Text {
  header: List<Text> = [
    "Over {recoveries.size.with_noun("seed", "seeds")}",
    report.title(:even),
    report.title(:richest),
  ]
  report.number_table(
    [header]
      + rows("Recovery", recoveries, (mine, other) => is_below(other, mine))
      + rows("Dilution", dilutions, (mine, other) => is_below(mine, other))
  )
}

pub fn compare(grid: Grid, plan: Plan, first_seed: Int, runs: Runs) -> Text {
  var recoveries = List<Pair>(), dilutions = List<Pair>()
  for run in 0..runs {
    seed = i128(first_seed) + run
    even = Tally(simulation.run(grid, plan, :even, seed), plan)
    richest = Tally(simulation.run(grid, plan, :richest, seed), plan)
    recoveries.push(Pair { even: even.recovery(), richest: richest.recovery() })
    dilutions.push(Pair { even: even.drawn.dilution(), richest: richest.drawn.dilution() })
  }

  summary(recoveries, dilutions)
}
