// Picks the best wheels for a table.
import ./cycle { WheelCount, most_wheels }
import ./survey { Survey }

// `is_right` says that these wheels mark no row.
pub data Choice { wheels: WheelCount, decimals: Size, is_right: Bool }

// Of the choices that never overflow, this drifts least, and then has the fewest wheels per column,
// and then the fewest after the point. If they all overflow, it has the most room before the point.
pub fn best_choice(survey: Survey) -> Choice {
  var best = Choice { wheels: most_wheels, decimals: survey.places, is_right: false }
  var least_drifted: Size? = none
  for trial in survey.trials {
    wheels = trial.wheels else continue
    if least_drifted is some(least) and (least, best.wheels) <= (trial.drifted, wheels) { continue }
    best = Choice { wheels, decimals: trial.decimals, is_right: trial.drifted == 0 }
    least_drifted = trial.drifted
  }

  best
}
