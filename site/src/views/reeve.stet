import ../rules/advice { Advice }
import ../session
import ../words { acres }

// The dike reeve is the officer who looks after a polder, and here tells the player what to do
// next.
pub view Reeve() {
  (title, detail) = wording(session.counsel)

  <section
    class="reeve"
    class.urgent={session.counsel is :mend_the_dike | :storm_would_drown(_) | :fields_sank(_)}
    aria-live="polite"
  >
    <h2 id="advice">{title}</h2>
    <p>{detail}</p>
  </section>
}

fn wording(advice: Advice) -> (Text, Text) {
  add_a_mill = "Dig a ditch inward from the last mill, and put another mill at its end."
  match advice {
    :close_a_ring => (
      "Close a ring of dikes",
      "Drag along the dotted line, all the way around the village. One gap is enough to let the tide in.",
    )
    :mend_the_dike => (
      "The sea is in your fields",
      "Close the gap before the decade ends, or their tulips and cottages will be lost.",
    )
    :storm_would_drown(count) => (
      "The storm would drown {acres(count)}",
      "Dikes with a bolt would break, and tiles with a drop would flood. Face those dikes with Stone, or shelter them behind another.",
    )
    :connect_the_mill => (
      "A mill is standing idle",
      "It has to be on a dike that touches the sea, or beside a ditch that leads to a turning mill. Removing it gets your money back.",
    )
    :build_a_mill => (
      "Now lift the water out",
      "The ring is closed, but it's still full. Choose Mill, and put one on the dike between the lake and the sea.",
    )
    :fields_sank(count) =>
      ("{acres(count)} sank under water", "Their chain is too short. {add_a_mill}")
    :still_too_deep(count) =>
      ("{acres(count)} still too deep", "A mill lifts just one level. {add_a_mill}")
    :fields_will_sink(count) => (
      "{acres(count)} about to sink",
      "The fields with arrows will be a level lower in ten years. {add_a_mill}",
    )
    :last_decade => (
      "The last ten years",
      "Whatever is dry now goes on the map. You're judged by the last harvest, so spend what you have.",
    )
    :gather_the_harvest => (
      "Wait for the harvest",
      "Let ten years pass to fill your purse. Tulips come up beside running ditches, and then cottages along the dikes.",
    )
    :win_more_land => (
      "Win another ring",
      "Loop a new dike out from an old one or a dune, and give it a mill. Pale water is shallow and cheap to cross.",
    )
  }
}
