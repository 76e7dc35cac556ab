// The title, the clock and the weather, and the buttons for the speed, starting over and the plan.
import icons { Icon }
import ../game { Speed }
import ../rules/weather
import ../sitting
import ../words
import ./plan { PlanButton }

pub view Almanac() {
  live hour = game.world.hour

  <header class="almanac">
    <hgroup class="panel">
      <h1>"Ice for the Distant City"</h1>
      <p>
        <span class="clock">"{words.day(@hour)}, {words.time_of_day(@hour)}"</span>
        <span class="weather">
          "{weather.at(@hour).label}. Tomorrow: {weather.at(@hour + 24).label.lower_ascii()}."
        </span>
      </p>
    </hgroup>
    <div class="controls panel">
      <div class="speeds" role="group" aria-label="Speed">
        <SpeedButton speed={:paused}><Icon name={icons.pause}/></SpeedButton>
        <SpeedButton speed={:normal}><Icon name={icons.play}/></SpeedButton>
        <SpeedButton speed={:fast}><Icon name={icons.fast_forward}/></SpeedButton>
      </div>
      <button class="ghost small" on.click={sitting.offer_to_start_over()}>"Start over"</button>
      <PlanButton/>
    </div>
  </header>
}

view SpeedButton(speed: Speed, children: view()) {
  <button
    class="ghost icon"
    aria-label={speed.label}
    data-tip={speed.label}
    aria-pressed={game.speed == speed}
    on.click={game.set_speed(speed)}
  >
    children()
  </button>
}
