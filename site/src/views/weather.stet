import icons { Icon }
import ../hand
import ../picture/gale { Gale }
import ../rules/game { year_of }
import ../session
import ../strike
import ../words

// Names the next storm, or else says that this game has none.
pub view Weather() {
  if not session.now.rules.has_storms {
    <p id="weather" class="weather">
      <Icon name={icons.sun}/>
      {words.no_storms}
    </p>
  } else if session.now.next_storm() is some(storm) {
    is_due = session.outlook.storm is not none
    <p id="weather" class="weather" class.due={is_due}>
      <Icon name={icons.cloud_lightning}/>
      <span>
        <b>
          if is_due { "Storm this turn:" } else { "Next storm:" }
        </b>
        " {year_of(storm.decade)}s, {words.winds(storm)}."
        if not session.weak_dikes.is_empty() {
          " It would break {words.dikes(session.weak_dikes.size)}."
        }
      </span>
    </p>
  }
}

// This lies over the map as a storm strikes. The news gives way to a question, whose marks it could
// hide.
pub view Striking() {
  if strike.latest?.storm is some(storm) { <Gale storm={storm}/> }
  <div class="news" role="status">
    if strike.latest is some(struck) and struck.storm is some(storm) and not hand.is_asking {
      harm = if struck.breaks.is_empty() { "no dike" } else { words.dikes(struck.breaks.size) }
      <p id="news">"The storm of the {year_of(storm.decade)}s broke {harm}."</p>
    }
  </div>
}
