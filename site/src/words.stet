// The wording of the hint and the flood question, and the phrases that several views share.
import ./proposal { Proposal }
import ./rules/building { Refusal, Tool, dike_on_stump_price }
import ./rules/grid { Spot }
import ./rules/plan { Plan }
import ./rules/storm { Storm }
import ./rules/water { Water }

pub fn dikes(count: Int) -> Text { count.with_noun("dike", "dikes") }

// A tile is an acre.
pub fn acres(count: Int) -> Text { count.with_noun("acre", "acres") }

pub const no_storms = "This game was begun before there were storms. A new game would have them."

pub const no_stumps = "This game was begun before there were stumps, so its storms leave none."

pub const stump_offer: Text = "A dike on a stump costs ƒ{dike_on_stump_price}."

pub fn winds(storm: Storm) -> Text {
  "from the {storm.winds.map(wind => Text(wind.name)).join(" and the ")}"
}

pub table how_to_use(tool: Tool?) -> Str {
  none          => "Each number is how many mills that tile needs. Zoom in, and drag to look around."
  some(:dike)   => "Drag across the map to raise a dike."
  some(:ditch)  => "Drag from a mill to dig a ditch."
  some(:mill)   => "Put a mill on a sea dike, or beside a ditch that leads to one."
  some(:remove) => "Point at a dike, a ditch or a mill to see what would flood without it."
  some(:stone)  => "Drag along a dike to face it with stone, which no storm can break."
}

pub fn explain(refusal: Refusal) -> Text {
  match refusal {
    :open_sea => "The open sea is too deep to build in."
    :high_ground => "High ground already holds the sea back, and can't be built on."
    :already_there => "That's already built on."
    :dike_in_the_way => "A ditch can't cut a dike. Put a mill on the dike to carry the water over."
    :nothing_there => "There's nothing here to remove."
    :no_wind => "Mills side by side steal each other's wind. Leave room for a ditch."
    :no_storms => "This game has no storms, and no stone."
    :no_dike => "Only a dike can be faced."
    :already_faced => "A dike that's faced already needs no more."
    :too_dear(price) => "Your purse runs out at a tile that costs ƒ{price}."
  }
}

pub fn summary(plan: Plan) -> Text {
  count = plan.changes.size
  work = match plan.tool {
    :dike => "{dikes(count)} for ƒ{plan.cost}."
    :ditch => "{count.with_noun("ditch", "ditches")} for ƒ{plan.cost}."
    :mill => match plan.outcome.lift(plan.changes[0]) {
      some(number) => "Mill {number} of its chain, for ƒ{plan.cost}."
      none => "A mill for ƒ{plan.cost}, which would stand idle."
    }
    :remove => if plan.cost < 0 {
      "Take down this mill, and get ƒ{-plan.cost} back."
    } else {
      "Dig this away."
    }
    :stone => "Stone on {dikes(count)} for ƒ{plan.cost}."
  }

  var parts: List<Text> = [work]
  if not plan.drains.is_empty() { parts.push("{acres(plan.drains.size)} would drain.") }
  if not plan.floods.is_empty() or plan.tool == :remove {
    parts.push(flood_warning(plan.floods, plan.outcome))
  }

  parts.join(" ")
}

pub fn warning(question: Proposal) -> Text {
  flood = flood_warning(question.floods(), question.outcome())
  broken = question.storm_breaks().size
  if broken == 0 { flood } else { "The storm would break {dikes(broken)}. {flood}" }
}

fn flood_warning(floods: [Spot], outcome: Water) -> Text {
  if floods.is_empty() { return "Nothing would flood." }
  tiles = floods.size.with_noun("marked tile", "marked tiles")
  by_sea = floods.count(spot => outcome.is_tidal(spot))
  others = floods.size - by_sea
  if others == 0 { return "The sea would flood the {tiles}." }
  if by_sea == 0 {
    return "The {tiles} would flood for want of a chain of mills."
  }

  whose = if others == 1 { "its" } else { "their" }
  "The sea would flood {by_sea} of the marked tiles, and the other {others} would lose {whose} chain of mills."
}
