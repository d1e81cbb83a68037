// Helps with the sliders, by saying what the wheels will print and offering to choose them.
import ../rules/forecast { forecast_of }
import ../workshop

live forecast = forecast_of(workshop.all_lines, workshop.settings.wheels, workshop.best)

pub view Advisor() {
  <div class="advisor">
    <label>
      <input
        type="checkbox"
        role="switch"
        checked={workshop.is_choosing}
        on.change={workshop.set_choosing(checked)}
      />
      "Choose the wheels for me"
    </label>
    <p class="forecast" role="status">{@forecast}</p>
  </div>
}
