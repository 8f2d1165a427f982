// The storm that has just struck. It shows for a few seconds, or until the game moves on.
import ./rules/forecast { Forecast }
import ./session

pub var latest: Forecast? = none
var seen = session.replayed

// Going by the record takes in Redo and other tabs, and leaves out Undo and a reload.
task watch_for_storms {
  restart on session.log

  before = replace(edit @seen, session.replayed)
  @latest = none
  if before.game.storm_due() is none or session.log != before.record.after(:wait) { return }
  @latest = Forecast(before.game)
  await sleep(6s)
  @latest = none
}
