// Helps with the sliders, by saying what the wheels will print.
import ../rules/forecast { forecast_of }
import ../workshop

live forecast = forecast_of(workshop.all_lines, workshop.settings.wheels, workshop.best)

pub view Advisor() {
  <div class="advisor">
    <p class="forecast" role="status">{@forecast}</p>
  </div>
}
