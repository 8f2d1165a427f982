// What the player is about to do. The marks on the map and the flood question both come from this.
import ./rules/breach { Breach }
import ./rules/grid { Spot }
import ./rules/plan { Plan }
import ./rules/water { Water }
import ./undoing { Way }

pub type Proposal = work(Plan) | undo_or_redo(Way, Breach) | ten_years(Breach)

pub fn Proposal.floods(self) -> read List<Spot> {
  match self {
    :work(plan) => plan.floods
    :undo_or_redo(_, breach) | :ten_years(breach) => breach.floods
  }
}

// The water that it would leave.
pub fn Proposal.outcome(self) -> read Water {
  match self {
    :work(plan) => plan.outcome
    :undo_or_redo(_, breach) | :ten_years(breach) => breach.outcome
  }
}

pub fn Proposal.breach(self) -> read Breach? {
  match self {
    :work(_) => none
    :undo_or_redo(_, breach) | :ten_years(breach) => breach
  }
}

// The dikes that a storm would break, if it lets one come.
pub fn Proposal.storm_breaks(self) -> List<Spot> { @breach()?.storm_breaks else [] }
