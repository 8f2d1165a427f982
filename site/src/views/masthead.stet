import icons { Icon }
import widgets/dialog { Dialog }
import widgets/shortcuts
import ../commands
import ../rules/building { dike_price, stone_price }
import ../rules/farming { Crop }
import ../rules/game { year_of }
import ../rules/storm
import ../session
import ../words
import ./shield

type Notice = help | new_game

pub view Masthead() {
  var open: Notice? = none

  <header>
    <h1>"Land Below the Sea"</h1>
    <button
      class="ghost icon"
      aria-label="How to play"
      data-tip="How to play"
      on.click={@open = :help}
    >
      <Icon name={icons.book_open}/>
    </button>
    <button
      class="ghost icon"
      aria-label="New game"
      data-tip="New game"
      on.click={@open = :new_game}
    >
      <Icon name={icons.rotate_ccw}/>
    </button>
  </header>
  if @open == :help { <Help on.close={@open = none}/> }
  if @open == :new_game { <NewGame on.close={@open = none}/> }
}

view NewGame(on.close) {
  <Dialog aria-label="Start over" on.click={shield.raise(event)} on.close={on.close()}>
    <h2>"Give it all back to the sea?"</h2>
    <p>"You'll begin again in 1600, with a village and a bare flat."</p>
    <footer>
      <button on.click={on.close()}>"Keep playing"</button>
      <button
        on.click={
          session.start_again()
          on.close()
        }
      >
        "Same coast"
      </button>
      <button
        class="primary"
        on.click={
          session.start_on_new_coast()
          on.close()
        }
      >
        "New coast"
      </button>
    </footer>
  </Dialog>
}

fn storm_list() -> Text {
  storm.storms.map(next => "in the {year_of(next.decade)}s {words.winds(next)}").join(", then ")
}

view Help(on.close) {
  <Dialog class="help" aria-label="The rules" on.click={shield.raise(event)} on.close={on.close()}>
    <h2 tabindex="-1" autofocus>"Dry land takes a wall, and somewhere to send the water"</h2>
    <ol>
      <li>
        <b>"Close a ring. "</b>
        "A dike costs ƒ{dike_price(1)}, ƒ{dike_price(2)} or ƒ{dike_price(3)}, by the depth of the "
        "ground. Dunes and the village are walls already."
      </li>
      <li>
        <b>"Lift the water out. "</b>
        "A mill on the sea dike lowers the basins beside it by one level."
      </li>
      <li>
        <b>"Chain mills to go deeper. "</b>
        "Dig a ditch from one mill to the next. Each mill's number is how deep it drains. Water "
        "runs back down a shortcut, so don't let a ditch bypass a mill."
      </li>
      <li>
        <b>"Farm it. "</b>
        "Each decade a field pays ƒ{Crop.field.guilders}. After one, tulips "
        "(ƒ{Crop.tulips.guilders}) grow beside running ditches and mills. After two, cottages "
        "(ƒ{Crop.cottage.guilders}) go up here and there along the walls."
      </li>
      <li>
        <b>"Keep it. "</b>
        "Dry land sinks a level every thirty years. You have until 1700, and are judged by your "
        "last harvest."
      </li>
      <li>
        <b>"Stand the storms. "</b>
        "They come {storm_list()}. A storm breaks each dike that has {storm.fetch} tiles of tidal "
        "water straight upwind, so a dune or another dike is shelter. It strikes before the "
        "harvest, and drowned land pays nothing."
      </li>
      <li>
        <b>"Face dikes with stone. "</b>
        "It costs ƒ{stone_price} a dike, and a faced dike never breaks. Choose Stone to see a bolt "
        "on each dike that the next storm would break. In a storm's own turn, a drop marks each "
        "tile that it would flood."
      </li>
      <li>
        <b>"Build again on the stumps. "</b>
        "Each dike that a storm breaks leaves a stump of broken piles, which holds no water back and "
        "shelters nothing. {words.stump_offer}"
      </li>
    </ol>
    if not session.now.rules.has_storms {
      <p><b>{words.no_storms}</b></p>
    } else if not session.now.rules.has_stumps {
      <p><b>{words.no_stumps}</b></p>
    }
    <p>"On the map, the arrow keys move, and Enter begins and ends a line or places a mill."</p>
    <shortcuts.Sheet commands={commands.offered}/>
    <footer><button class="primary" on.click={on.close()}>"Back to the flat"</button></footer>
  </Dialog>
}
