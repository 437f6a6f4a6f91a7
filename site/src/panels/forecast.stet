// The date, the next shower, and a strip that shows the whole autumn.
import icons { Icon }
import ../play
import ../rules/weather { Outlook, day_of, days, last_step, shower_steps }
import ../words

pub view Forecast() {
  step = play.game.step
  outlook = play.game.weather.outlook(step)

  <section class="forecast" aria-label="Forecast">
    <h2 id="day">"Day {min(day_of(step) + 1, days)} of {days}"</h2>
    <div class="strip" aria-hidden="true">
      for _ in 0..days { <span class="daylight"></span> }
      for start in play.game.weather.showers {
        <span
          class="shower"
          style.left="{percent(start)}%"
          style.width="{percent(shower_steps)}%"
        ></span>
      }
      <span class="past" style.width="{percent(step)}%"></span>
    </div>
    <Icon name={icons.snowflake}/>
    <p id="outlook" class.soon={outlook.is_overcast()}>{describe(outlook, step)}</p>
  </section>
}

fn percent(steps: Int) -> F64 { F64(steps) * 100.0 / F64(last_step) }

fn describe(outlook: Outlook, step: Int) -> Text {
  match outlook {
    :rain_in(steps) => "Shower in {words.steps(steps)}"
    :rain_for(steps) => "Rain ends in {words.steps(steps)}"
    :clear => "Winter in {words.steps(last_step - step)}"
  }
}
