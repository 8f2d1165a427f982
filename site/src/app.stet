import widgets/tooltips { Tooltips }
import ./commands
import ./hand
import ./rules/breach { is_breach }
import ./rules/plan { Plan }
import ./saving
import ./session
import ./views/ending { Ending }
import ./views/hint
import ./views/masthead { Masthead }
import ./views/playing { Playing }
import ./views/shield { Shield }

// A step begins a new game with storms and stumps, lets ten years pass, or follows a plan that was
// made for this very game. Either the storm floods no dry acre, or the plan nothing, or else it's
// the one that the player is being asked about.
claim before session.go_on(seen, next) {
  (next.moves.is_empty() and next.rules == :stormy_with_stumps)
    or (next.follows(seen.record, :wait)
      and (not is_breach(seen.record, next)
        or any hand.in_question() returned some(:ten_years(asked)) {
          asked.from == seen.record and asked.to == next
        }))
    or any Plan.move_in(plan, game) returned some(planned) {
      next.follows(seen.record, planned)
        and game == seen.game
        and (plan.floods.is_empty()
          or any hand.in_question() returned some(:work(asked)) { identical(asked, plan) })
    }
}

// An Undo or a Redo is no breach, unless the player is being asked about that very step. A Breach
// always has exactly the tiles that its step floods.
claim before session.undo_or_redo(_, seen, next) {
  not is_breach(seen, next) or any hand.in_question() returned some(:undo_or_redo(_, asked)) {
    asked.from == seen and asked.to == next
  }
}

// Only a yes to that question can carry it out.
claim never uses hand.in_question except [hint.let_it_flood]
claim never uses hint.let_it_flood except [hint.FloodQuestion]

// There's no other way to save a new move.
claim never uses saving.save_over except [session.go_on, session.undo_or_redo]

// Nothing is saved without first checking that this tab has seen what it replaces.
claim never uses Storage.set except [saving.save_over]

view Page() {
  <div class="game light" on.keydown={commands.press(event)}>
    <Masthead/>
    if session.now.is_over() { <Ending/> } else { <Playing/> }
    <Shield/>
    <Tooltips/>
  </div>
}
