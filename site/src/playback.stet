// The ending plays a finished game back, one decade at a time.
import ./picture/labels
import ./rules/country
import ./rules/farming
import ./rules/game { decade_count }
import ./rules/water { Water }
import ./session

const last_decade = decade_count - 1

pub var decade = last_decade

// The crops have grown on since then, so this can't be read from the final map.
pub live last_harvest = farming.harvest(Water(session.log.during(last_decade).tiles))

pub live all_rings = country.rings(session.waters)
pub live rings_so_far = @all_rings.filter(ring => ring.decade <= @decade)
live all_labels = labels.place(@all_rings, session.now.tiles)
pub live labels_so_far = @all_labels.filter(label => label.part.decade <= @decade)
live game_then = session.log.during(@decade)
pub live waters_then = Water(@game_then.tiles)
pub live storm_then = @game_then.storm_due()

pub action start() {
  restart if running

  for next in 0..=last_decade {
    @decade = next
    await sleep(900ms)
  }
}

pub fn turn_to(choice: Int) {
  start.stop()
  @decade = choice
}
