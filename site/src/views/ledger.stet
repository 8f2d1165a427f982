import ../commands
import ../rules/country
import ../rules/farming { Crop }
import ../rules/game { decade_count, year_of }
import ../session

pub view Ledger() {
  <dl class="ledger">
    <div><dt>"Year"</dt><dd id="year">{year_of(session.now.decade)}</dd></div>
    <div><dt>"Purse"</dt><dd id="purse">"ƒ{session.now.purse}"</dd></div>
    <div><dt>"Dry acres"</dt><dd id="acres">{session.waters.drained().size}</dd></div>
  </dl>
}

pub view Standing() {
  harvest = farming.harvest(session.outlook.outcome)
  rules = session.now.rules
  rank = country.rank_for(harvest, rules)

  <section class="standing">
    <h2 id="rank">{rank.title}</h2>
    if country.next_rank(harvest, rules) is some(next) {
      (least, goal) = (rank.least_harvest(rules), next.least_harvest(rules))
      <progress aria-labelledby="goal" value={harvest - least} max={goal - least}></progress>
      <small id="goal">"{next.title} takes a harvest of ƒ{goal}."</small>
    }
  </section>
}

fn count_of(crop: Crop, count: Int) -> Text {
  match crop {
    :field => count.with_noun("field", "fields")
    :tulips => count.with_noun("tulip bed", "tulip beds")
    :cottage => count.with_noun("cottage", "cottages")
  }
}

pub view Harvest() {
  live crops = farming.crops(session.outlook.outcome)

  <ul class="harvest" aria-label="The next harvest">
    <li><span class="swatch"></span>"Fishing "<b>"ƒ{farming.fishing}"</b></li>
    for crop in Crop.all {
      count = @crops.count(other => other == crop)
      <li>
        <span class="swatch swatch-{crop.name}"></span>
        "{count_of(crop, count)} "
        <b>"ƒ{count * crop.guilders}"</b>
      </li>
    }
  </ul>
}

pub view NextDecade() {
  left = decade_count - session.now.decade

  <button class="primary next" aria-label="Let ten years pass" on.click={commands.pass_decade()}>
    "Let ten years pass"
    <small id="harvest">
      "Harvest ƒ{farming.harvest(session.outlook.outcome)} · {left.with_noun("decade", "decades")} left"
    </small>
  </button>
}
