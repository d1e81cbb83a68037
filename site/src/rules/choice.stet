// Picks the best wheels for a table.
import ./cycle { WheelCount, most_wheels }
import ./survey { Survey, Trial, drifted_rows, has_overflow }
import ./tabulation { Tabulation }

// `is_right` says that these wheels mark no row.
pub data Choice { wheels: WheelCount, decimals: Size, is_right: Bool }

// Of the choices that never overflow, this drifts least, and then has the fewest wheels per column,
// and then the fewest after the point. If they all overflow, it has the most room before the point.
pub fn best_choice(survey: Survey) -> Choice {
  claim survey.places <= result.decimals < result.wheels
    and is_pick_of(result, survey.trials, survey.places)

  var best = Choice { wheels: most_wheels, decimals: survey.places, is_right: false }
  var least_drifted: Size? = none
  for done, trial in survey.trials {
    // It's the best so far. A tie keeps the earlier trial, which has fewer wheels after the point.
    invariant is_pick_of(best, survey.trials[..done], survey.places)
    invariant match least_drifted {
      none => every earlier in survey.trials[..done] { earlier.wheels is none }
      some(least) => best.decimals < survey.places + done
        and survey.trials[best.decimals - survey.places].drifted == least
        and survey.trials[best.decimals - survey.places].wheels == best.wheels
    }

    wheels = trial.wheels else continue
    if least_drifted is some(least) and (least, best.wheels) <= (trial.drifted, wheels) { continue }
    best = Choice { wheels, decimals: trial.decimals, is_right: trial.drifted == 0 }
    least_drifted = trial.drifted
  }

  best
}

// Whether `best` is the trial that ranks first of those with room, or the fallback if none has any.
spec fn is_pick_of(best: Choice, trials: [Trial], places: Int) -> Bool {
  if every trial in trials { trial.wheels is none } {
    return best.wheels == most_wheels and best.decimals == places and not best.is_right
  }

  own = trials.get(best.decimals - places) else return false
  own.wheels == best.wheels and best.is_right == (own.drifted == 0) and every trial in trials {
    if trial.wheels is some(wheels) {
      (own.drifted, best.wheels, best.decimals) <= (trial.drifted, wheels, trial.decimals)
    }
  }
}

spec fn is_all_right(table: Tabulation) -> Bool {
  every row in table.rows { row.mark == :sound }
}

spec fn rank(table: Tabulation) -> (Int, Int, Int) {
  (drifted_rows(table), table.settings.wheels, table.settings.decimals)
}

// Compares the table that's cranked out on the best wheels with one on any `other` choice.
pub proof fn none_is_better(survey: Survey, chosen: Tabulation, other: Tabulation) {
  spec best = best_choice(survey)

  require survey.is_about(chosen), survey.is_about(other)
  require chosen.settings.wheels == best.wheels, chosen.settings.decimals == best.decimals

  claim if not has_overflow(other) { not has_overflow(chosen) and rank(chosen) <= rank(other) }
  claim if has_overflow(chosen) { best.wheels == 31 and best.decimals == survey.places }

  // A visitor is never promised a table that's spoiled, or denied one that could be right.
  claim best.is_right == is_all_right(chosen)
  claim if is_all_right(other) {
    is_all_right(chosen) and best.wheels <= other.settings.wheels
  }

  survey.foretells(chosen)
  survey.foretells(other)
}
