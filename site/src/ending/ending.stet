// Winter: the verdict, and the pantry beside each jay's map of it.
import ../art/animals { Portrait, Squirrel }
import ../art/fungi { Fungus }
import ../panels/pantry { FoodMeter, Ledger }
import ../play
import ../rules/jay { Jay, Temper }
import ../rules/winter { Fate, winter_days }
import ../scores
import ../words
import ./maps { JayMap, TrueMap }
import ./pause

pub view Ending() {
  <section class="winter">
    <Verdict/>
    <div class="maps">
      <article class="panel" id="true-map">
        <h3>"Your pantry"</h3>
        <TrueMap harvest={play.game.harvest}/>
        <FoodMeter/>
        <Ledger/>
      </article>
      for jay in play.game.jays key jay.name { <JayCard jay={jay}/> }
    </div>
  </section>
}

view Verdict() {
  days = winter.days_of_food(play.game.harvest)
  temper = play.game.temper
  batches = play.game.last_batches

  // The saved best leaves this game out if the browser refused to store it.
  best = max(scores.best_days(temper), days)

  <div class="verdict">
    <Den has_food={days > 0}/>
    <div>
      if temper == :wily { <div class="wily">{words.title(:wily)}</div> }
      <h2 tabindex="-1" autofocus>{headline(winter.fate(days))}</h2>
      if not batches.is_empty() { <p id="put-away">{words.put_away(batches)}</p> }
      <p id="verdict">{explanation(days)}</p>
      <p id="best">
        "That was {temper.name} autumn no. {play.game.seed}. "
        "Your best in any {temper.name} autumn is {best} days."
      </p>
      <div class="row">
        for kind in Temper.all {
          <button
            class={if kind == temper { "primary" } else { "other" }}
            disabled={pause.is_on}
            on.click={play.start_new(kind)}
          >
            "Play a new {kind.name} autumn"
          </button>
        }
        <button class="other" disabled={pause.is_on} on.click={play.start_over()}>
          "Try this one again"
        </button>
      </div>
      <p id="difference">
        "In a wily autumn, unlike a plain one, the jays tail you and doubt a place once they're fooled there."
      </p>
    </div>
  </div>
}

table headline(fate: Fate) -> Str {
  :bare     => "A long winter of chewing bark"
  :lean     => "A lean winter"
  :fed      => "Fed until spring"
  :feasting => "The fattest squirrel in the wood"
}

fn explanation(days: Int) -> Text {
  if days == 0 {
    return "Winter lasts {winter_days} days, and your pantry is empty."
  }

  lasts = "Your pantry lasts {days} days"
  if days < winter_days {
    return "{lasts}, which is {winter_days - days} short of spring."
  }

  if days == winter_days {
    "{lasts}, which is just enough."
  } else {
    "{lasts}, with {days - winter_days} to spare."
  }
}

view Den(has_food: Bool) {
  <svg class="den" viewBox="-66 -92 120 120" aria-hidden="true">
    <circle cx="-6" cy="-30" r="52" fill="#ffd98f" stroke="#6b4630" stroke-width="9"/>
    <path d="M-44 0 H32 Q-6 38 -44 0Z" fill="#959f56"/>
    <path
      d="M-52 -64 Q-36 -92 -6 -91 Q26 -92 40 -64 Q30 -62 22 -72 Q8 -70 -4 -77 Q-20 -70 -30 -73 Q-40 -60 -52 -64Z"
      fill="white"
    />
    <Squirrel gait={:sitting}>
      if has_food {
        <g transform="translate(19 -12) rotate(35) scale(0.8)"><Fungus kind={:agaric}/></g>
      }
    </Squirrel>
  </svg>
}

view JayCard(jay: Jay) {
  marks = winter.map_of(jay, play.game.harvest)
  stolen = winter.stolen_by(play.game.harvest, jay.name)
  fooled = winter.times_fooled(play.game, jay.name)

  <article class="panel jay-{jay.name.name}" id="map-{jay.name.name}">
    <h3><Portrait name={jay.name}/>"{jay.name.label}'s map"</h3>
    <JayMap owner={jay.name.label} marks={marks}/>
    <p>
      <strong>"Wrong about {marks.count(mark => mark.is_wrong())} of {marks.size} places."</strong>
    </p>
    <p>
      "Stole {stolen.with_noun("mushroom", "mushrooms")}, and was fooled {fooled.with_noun("time", "times")}."
    </p>
  </article>
}
