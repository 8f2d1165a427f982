import icons { Icon }
import ../rules/game { year_of }
import ../session
import ../words

// Names the next storm, or else says that this game has none.
pub view Weather() {
  if session.now.rules == :calm {
    <p id="weather" class="weather">
      <Icon name={icons.sun}/>
      "This game was begun before there were storms. A new game would have them."
    </p>
  } else if session.now.next_storm() is some(storm) {
    is_due = session.outlook.storm is not none
    <p id="weather" class="weather" class.due={is_due}>
      <Icon name={icons.cloud_lightning}/>
      <span>
        <b>
          if is_due { "Storm this turn:" } else { "Next storm:" }
        </b>
        " {year_of(storm.decade)}s, {words.winds(storm)}."
        if not session.weak_dikes.is_empty() {
          " It would break {words.dikes(session.weak_dikes.size)}."
        }
      </span>
    </p>
  }
}
