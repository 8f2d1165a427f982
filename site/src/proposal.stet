// What the player is about to do. The marks on the map and the flood question both come from this.
import ./rules/breach { Breach }
import ./rules/grid { Spot }
import ./rules/plan { Plan }
import ./rules/water { Water }
import ./undoing { Way }

// A breach whose step is to let just ten years pass.
pub type StormBreach = Breach where it.to == it.from.after(:wait)

pub type Proposal = work(Plan) | undo_or_redo(Way, Breach) | ten_years(StormBreach)

pub fn Proposal.floods(self) -> read List<Spot> {
  match self {
    :work(plan) => plan.floods
    :undo_or_redo(_, breach) => breach.floods
    :ten_years(storm) => storm.floods
  }
}

// The water that it would leave.
pub fn Proposal.outcome(self) -> read Water {
  match self {
    :work(plan) => plan.outcome
    :undo_or_redo(_, breach) => breach.outcome
    :ten_years(storm) => storm.outcome
  }
}

pub fn Proposal.breach(self) -> read Breach? {
  match self {
    :work(_) => none
    :undo_or_redo(_, breach) => breach
    :ten_years(storm) => storm
  }
}

// The dikes that a storm would break, if it lets one come.
pub fn Proposal.storm_breaks(self) -> List<Spot> { @breach()?.storm_breaks else [] }
