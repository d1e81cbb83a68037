// A chart of how many rows would drift with each number of wheels after the point.
import widgets/list_keys
import ../rules/survey { Trial }
import ../rules/tabulation { turns_in_table }
import ../workshop

const row_count = turns_in_table + 1

pub view Gains() {
  <section class="gains">
    <h2>"What each wheel buys"</h2>
    <p>
      "Under each bar is a number of wheels after the point. Above it is how many of the {row_count} "
      "rows would drift, given unlimited wheels before the point. The present setting is framed."
    </p>
    <ul aria-label="Rows that would drift">
      for position, trial in workshop.survey.trials key trial.decimals {
        <Bar trial={trial} position={position}/>
      }
    </ul>
  </section>
}

// Tab stops only at the present setting, and the arrows go on from there.
view Bar(trial: Trial, position: Size) {
  is_present = trial.decimals == workshop.settings.decimals
  reading = "With {trial.decimals.with_noun("wheel")} after the point, "
    + "{trial.drifted} of {row_count} rows would drift."

  <li
    id="gain-{position}"
    class="gain"
    class.clear={trial.drifted == 0}
    tabindex={if is_present { 0 } else { -1 }}
    aria-current={is_present}
    aria-label={reading}
    data-tip={reading}
    on.keydown={move_from(position, event)}
  >
    <span class="drifts">"{trial.drifted}"</span>
    <span class="amount" style.height="{F64(trial.drifted) / F64(row_count) * 7.0}rem"></span>
    <span class="decimals">"{trial.decimals}"</span>
  </li>
}

fn move_from(position: Size, event: KeyEvent) {
  move = list_keys.move_for(event.key, :row) else return
  event.prevent_default()
  event.stop_propagation()
  next =
    list_keys.item_after(move, position, workshop.survey.trials.size, :stop, _ => true) else return
  Window.focus("gain-{next}")
}
