// How much food is put by, and what has become of every mushroom that was picked.
import ../play
import ../rules/winter { days_of_food, winter_days }

pub view Pantry() {
  <section class="panel">
    <h2>"Your pantry"</h2>
    <FoodMeter/>
    <Ledger/>
  </section>
}

pub view FoodMeter() {
  days = days_of_food(play.game.harvest)

  <div class="food" class.enough={days >= winter_days}>
    <div class="track"><div style.width="{min(days * 100 / winter_days, 100)}%"></div></div>
    <p id="food"><strong>"{days}"</strong>" of {winter_days} days"</p>
  </div>
}

pub view Ledger() {
  tally = play.game.harvest.tally()

  <dl id="ledger">
    <Figure label="picked" count={play.game.harvest.mushrooms.size}/>
    <Figure label="carried" count={tally.carried}/>
    <Figure label="hanging" count={tally.hanging}/>
    <Figure label="hidden" count={tally.hidden}/>
    <Figure label="stolen" count={tally.stolen}/>
    <Figure label="spoiled" count={tally.spoiled}/>
  </dl>
}

view Figure(label: Str, count: Int) {
  <div class.zero={count == 0}><dt>{label}</dt><dd>"{count}"</dd></div>
}
