// The search, which tries every pattern with each place for a driveway.
import parallel
import ./lots { Lot }
import ./network
import ./plans { Plan }
import ./ranking
import ./rows
import ./rules { accessible_in }
import ./trials { lay_out }

pub fn best_plan(lot: Lot) -> Plan {
  claim ranking.score(lot, result.layout) returns _
  claim accessible_in(result.layout) <= lot.accessible_wanted()
  spec winning = ranking.score(lot, result.layout)
  claim every pattern in rows.patterns(lot) {
    not ranking.score(lot, lay_out(lot, pattern)).beats(winning)
      and every pin in network.pins(lot) {
        not ranking.score(lot, lay_out(lot, pattern, pin)).beats(winning)
      }
  }

  // Unlike `trials.best_layout`, this has too many layouts to keep, so it makes the best one twice.
  patterns = rows.patterns(lot)
  tried = trials.all(patterns, network.pins(lot))
  scores = parallel.map(tried, trial => ranking.score(lot, lay_out(lot, trial.pattern, trial.pin)))
  best = tried[ranking.find_best(scores)]

  layout = lay_out(lot, best.pattern, best.pin)
  plans.reworked(lot, Plan { pattern: best.pattern, layout, patterns_tried: patterns.size })
}
