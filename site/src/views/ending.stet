import icons { Icon }
import widgets/tabs
import ../commands
import ../playback
import ../picture/atlas { Atlas }
import ../picture/gale { Gale }
import ../picture/scene { Scene }
import ../rules/coast
import ../rules/country { rank_for }
import ../rules/game { decade_count, year_of }
import ../session
import ../undoing
import ../words { acres }
import ./weather { Striking, Weather }

table Edition | label: Str {
  rings       | "Rings"
  fields      | "Fields"
}

pub view Ending() {
  var edition = Edition.rings
  var pointed_at: Int? = none

  task tell_the_story { playback.start() }

  <main>
    <tabs.Panel id="editions" class="stage">
      if @edition == :rings {
        <Atlas
          tiles={playback.waters_then.tiles}
          rings={playback.rings_so_far}
          labels={playback.labels_so_far}
          chosen={@pointed_at}
        />
      } else {
        <div class="board"><Scene water={playback.waters_then} origin={coast.village}/></div>
      }
      if playback.storm_then is some(storm) { <Gale key={storm.decade} storm={storm}/> }
      <Striking/>
    </tabs.Panel>
    <Timeline edition={edit @edition}/>
  </main>
  <aside>
    <Verdict/>
    <RingList pointed_at={edit @pointed_at}/>
    <Weather/>
    <div class="again">
      <button class="primary" on.click={session.start_on_new_coast()}>"Try a new coast"</button>
      <button on.click={session.start_again()}>"Same coast again"</button>
      if undoing.can_undo {
        <button class="ghost" on.click={commands.undo_or_redo(:back)}>"Undo"</button>
      }
      if undoing.can_redo {
        <button class="ghost" on.click={commands.undo_or_redo(:forward)}>"Redo"</button>
      }
    </div>
  </aside>
}

view Timeline(edit edition: Edition) {
  <div class="tray timeline">
    <tabs.Tabs
      id="editions"
      aria-label="What the map shows"
      items={Edition.all}
      selected={@edition}
      on.select={@edition = value}
    >
      view label(choice) { {choice.label} }
    </tabs.Tabs>
    <button class="ghost" on.click={playback.start()}>
      <Icon name={icons.play}/>"Watch it grow"
    </button>
    <input
      type="range"
      aria-label="Decade"
      aria-valuetext="{year_of(playback.decade)}s"
      min="0"
      max={decade_count - 1}
      value={playback.decade}
      on.input={playback.turn_to(value)}
    />
    <b id="decade">"{year_of(playback.decade)}s"</b>
  </div>
}

view Verdict() {
  harvest = playback.last_harvest
  won = acres(session.waters.drained().size)
  rings = playback.all_rings.size.with_noun("ring", "rings")

  <section class="verdict">
    <small>"Anno {year_of(decade_count)}"</small>
    <h2 id="rank" tabindex="-1" autofocus>{rank_for(harvest, session.now.rules).title}</h2>
    <p id="verdict">
      if playback.all_rings.is_empty() {
        "After a hundred years, the sea has every acre. It takes a closed ring and a turning mill."
      } else {
        "You won {won} from the sea, in {rings}. The last harvest was ƒ{harvest}."
      }
    </p>
  </section>
}

view RingList(edit pointed_at: Int?) {
  <ol class="rings" aria-label="The rings, oldest first" on.pointerleave={@pointed_at = none}>
    for i, ring in playback.all_rings {
      <li
        class="ring-{ring.decade}"
        class.later={ring.decade > playback.decade}
        tabindex="0"
        on.pointerenter={@pointed_at = ring.decade}
        on.focus={@pointed_at = ring.decade}
        on.blur={@pointed_at = none}
      >
        <b>"{i + 1} "</b>
        <i>"{ring.name()} "</i>
        <small>"{year_of(ring.decade)} "</small>
        <span>{acres(ring.spots.size)}</span>
      </li>
    }
  </ol>
}
