// Chooses which marks lie over the playing map.
import ../hand
import ../picture/marks {
  Chain, Cursor, Depths, DrainMarks, FloodMarks, SinkingArrow, StormMarks, SuggestedRing, WorkMarks,
  Wreck,
}
import ../proposal { Proposal }
import ../session
import ../strike

pub view Overlay() {
  if strike.latest is some(struck) {
    for spot in struck.breaks { <Wreck water={session.waters} spot={spot}/> }
  }
  if not hand.is_asking {
    <StormMarks
      water={session.waters}
      breaks={if hand.tool == :stone { session.weak_dikes } else { session.outlook.breaks }}
      floods={session.outlook.floods}
    />
  }
  if hand.tool is none {
    if hand.cursor is some(spot) { <Chain water={session.waters} spot={spot}/> }
    <Depths water={session.waters}/>
  }
  if session.counsel == :close_a_ring { <SuggestedRing/> }
  for spot in session.sinking { <SinkingArrow water={session.waters} spot={spot}/> }
  if hand.preview is some(proposal) { <Preview proposal={proposal}/> }
  if hand.cursor is some(spot) { <Cursor water={session.waters} spot={spot}/> }
}

// A tool's preview has the land that it would win under the flood marks, and its work over them.
view Preview(proposal: Proposal) {
  if proposal is :work(plan) {
    <DrainMarks water={session.waters} drains={plan.drains}/>
  }
  <FloodMarks water={session.waters} floods={proposal.floods()} outcome={proposal.outcome()}/>
  if proposal is :work(plan) { <WorkMarks water={session.waters} plan={plan}/> }
}
