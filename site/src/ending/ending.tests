import test_tabs { BrowserTab, css, wait }
import ../rules/errand { Errand }
import ../rules/jay { Name, Temper }
import ../rules/model
import ../rules/players
import ../testing/games { after, at_step, hidden_under_pips_beak, start, two_dry_at_41 }
import ../testing/pointer { Point, tap_at }
import ../testing/tabs {
  choose, into_winter, load_saved, open_game, open_phone, open_saved, open_two_dry_at_28,
  pass_steps, run,
}

with test_tabs

expect explanation(80) == "Your pantry lasts 80 days, which is just enough."
expect explanation(93) == "Your pantry lasts 93 days, with 13 to spare."

fn headline_for(days: Int) -> Text { headline(winter.fate(days)) }

test headline_for {
  39  => "A long winter of chewing bark"
  40  => "A lean winter"
  79  => "A lean winter"
  80  => "Fed until spring"
  99  => "Fed until spring"
  100 => "The fattest squirrel in the wood"
}

test "winter sets the pantry beside each jay's mistakes" {
  set_time_limit(120s)
  tab = open_two_dry_at_28()
  choose(tab, "Stone", "Hide 2 dry")
  choose(tab, "Stone", "Dig up 2")
  choose(tab, "Stump", "Hide 2 dry")
  pass_steps(tab, 257)
  choose(tab, "Stone", "Pretend to bury 3")

  expect tab.texts(css("#verdict")) == ["Your pantry lasts 10 days, which is 70 short of spring."]
  expect tab.count(css(".kept")) == 2 and tab.count(css("[data-cache=stump] .kept")) == 2

  // Pip raided the empty Stone on the first day, and only Old Gall saw the last pretense.
  expect tab.texts(css("#map-pip .correction")) == ["missed 2"]
  expect tab.texts(css("#map-pip p"))
    == ["Wrong about 1 of 7 places.", "Stole 0 mushrooms, and was fooled 1 time."]
  expect tab.texts(css(".guess")) == ["3"]
    and tab.count(css("#map-gall [data-cache=stone] .guess")) == 1
  expect tab.texts(css("#map-gall .correction")) == ["missed 2", "empty!"]
  expect tab.attribute(css("#map-gall [data-cache=stone]"), "aria-label")
    == "Stone: expects 3, really 0"
  expect tab.texts(css("#map-gall p"))
    == ["Wrong about 2 of 7 places.", "Stole 0 mushrooms, and was fooled 0 times."]
}

test "a thief's card owns up, and the same autumn can be tried again" {
  set_time_limit(120s)
  tab = open_two_dry_at_28()
  choose(tab, "Stone", "Hide 2 dry")

  // The last wait runs past the end of the autumn.
  pass_steps(tab, 265)
  expect tab.texts(css("#verdict")) == ["Winter lasts 80 days, and your pantry is empty."]
  expect tab.texts(css("#map-pip p"))
    == ["Wrong about 0 of 7 places.", "Stole 2 mushrooms, and was fooled 0 times."]
  expect tab.has_text(css("#map-madge"), "Stole 0 mushrooms")
  wait(2s)
  run(tab, ["Try this one again"])
  expect tab.texts(css("#day, #outlook")) == ["Day 1 of 5", "Shower in 47 steps"]
  tab.reload()
  expect tab.texts(css("#day, #outlook")) == ["Day 1 of 5", "Shower in 47 steps"]
}

test "each jay's card has its own thefts, and the times that it was fooled" {
  set_time_limit(120s)
  recording = players.record(each(1, 3), :sly)
  diary = recording.replay().diary
  tab = open_saved(recording)
  for name in Name.all {
    hauls = diary.filter_map(it => if it.event is :searched(jay, _, count) and jay == name {
      some(count)
    } else {
      none
    })

    card = css("#map-{name.name}")
    expect tab.has_text(card, "Stole {hauls.sum()} mushroom")
    expect tab.has_text(card, "fooled {model.times_fooled(recording, name)} time")
  }
}

test "a new autumn has its own address" {
  set_time_limit(120s)
  tab = open_game()
  pass_steps(tab, 300)
  wait(2s)
  tab.click("Play a new plain autumn")
  expect tab.is_visible("Day 1 of 5")
  expect tab.address().starts_with("/?autumn=") and tab.address() != "/?autumn=1"
}

test "winter says if the autumn was wily, and offers either kind" {
  (past, next) = (each(:plain, Temper.wily), each(:plain, Temper.wily))
  tab = open_saved(at_step(start(past), 300))
  expect tab.count(css(".wily")) == Int(past == :wily)
  expect tab.has_text(css("#difference"), "tail you and doubt")
  tab.click("Play a new {next.name} autumn")
  expect tab.is_visible("Day 1 of 5") and tab.address().ends_with("&jays=wily") == (next == :wily)
}

test "a jay's map marks the place that it doubts, and what it missed there" {
  tab = open_saved(at_step(hidden_under_pips_beak(), 300))
  expect tab.texts(css("#verdict")) == ["Your pantry lasts 10 days, which is 70 short of spring."]
  expect tab.texts(css("#map-pip [data-cache=hollow] text"))
    == ["?", "doubted", "missed 2", "Hollow"]
  expect tab.attribute(css("#map-pip [data-cache=hollow]"), "aria-label")
    == "Hollow: doubted, really 2"
  expect tab.count(css(".doubted")) == 1 and tab.has_text(css("#map-pip"), "was fooled 1 time.")
}

test "each map has its own jay's doubts" {
  tricks = after(at_step(start(:wily), 120), [:visit(:nest, :pretend), :visit(:hollow, :pretend)])
  tab = open_saved(at_step(tricks, 300))
  doubted = Name.all.map(name => tab.texts(css("#map-{name.name} .doubted ~ .caption")))
  expect doubted == [["Old Nest"], ["Old Nest"], ["Hollow", "Old Nest"]]
}

// How many are carried, hanging and hidden.
fn holdings(tab: BrowserTab) -> List<Text> { tab.texts(css("#ledger dd"))[1..4] }

fn marks_at(tab: BrowserTab, cache: Str) -> List<Text> {
  Name.all.map(
    name => tab.attribute(css("#map-{name.name} [data-cache={cache}]"), "aria-label") else ""
  )
}

test "what's in the paws is put away as winter comes, and counts" {
  tab = open_saved(at_step(two_dry_at_41(start(:plain)), 299))
  expect tab.texts(css("#food")) == ["0 of 80 days"] and holdings(tab) == ["2", "0", "0"]
  run(tab, ["Wait 1"])
  expect tab.texts(css("#food")) == ["10 of 80 days"] and holdings(tab) == ["0", "0", "2"]
  expect tab.count(css(".kept")) == 2 and tab.count(css("[data-cache=nest] .kept")) == 2
  expect tab.texts(css("#put-away, #verdict, #best")) == [
    "As the snow began, you put away 2 at the Old Nest.",
    "Your pantry lasts 10 days, which is 70 short of spring.",
    "That was plain autumn no. 1. Your best in any plain autumn is 10 days.",
  ]
}

test "not even a tail sees what's put away" {
  recording = at_step(two_dry_at_41(start(:wily)), 299)
  expect recording.replay().jays.all(jay => jay.is_tailing())
  tab = into_winter(recording)
  expect tab.texts(css("#food")) == ["10 of 80 days"]
  expect tab.texts(css("[data-cache=nest] .correction")) == ["missed 2", "missed 2", "missed 2"]
}

test "of two places that are as near to a squirrel that was stopped, the Stump comes first" {
  var recording = two_dry_at_41(start(:plain))
  while recording.replay().squirrel != :ferns { recording.steps.push(:visit(:stump, :hide(:dry))) }
  tab = into_winter(recording)
  expect tab.texts(css("#put-away")) == ["As the snow began, you put away 2 at the Stump."]
  expect tab.count(css("[data-cache=stump] .kept")) == 2
}

test "the boletes fill the nearest place, and the chanterelles go to the next" {
  drying = after(start(:plain), [:pick(:moss), :pick(:clover), :tend(:treetop)])
  stocked = after(at_step(drying, 42), [:tend(:treetop), :visit(:hollow, :hide(:dry))])
  refilled = after(stocked, [:pick(:moss), :pick(:needles), :tend(:treetop)])
  carrying = after(at_step(refilled, 90), [:tend(:treetop)])
  recording = after(at_step(carrying, 292), [:visit(:hollow, :pretend)])
  tab = into_winter(recording)
  expect tab.texts(css("#put-away"))
    == ["As the snow began, you put away 2 at the Hollow and 2 at the Stone."]
  expect tab.texts(css("#food")) == ["29 of 80 days"]
  expect marks_at(tab, "hollow") == List.filled(3, "Hollow: expects 3, really 6")
  expect tab.texts(css("[data-cache=stone] .correction")) == ["missed 2", "missed 2", "missed 2"]
  harvest = at_step(recording, 300).replay().harvest
  expect harvest.at(:hidden(:stone)).map(it => it.kind) == [:chanterelle, :chanterelle]
}

test "putting away at a doubted place leaves the doubt, and fools no jay" {
  tab = into_winter(two_dry_at_41(after(start(:wily), [:visit(:nest, :pretend)])))
  expect tab.texts(css("#food")) == ["10 of 80 days"]
  expect marks_at(tab, "nest") == [
    "Old Nest: doubted, really 2",
    "Old Nest: expects 0, really 2",
    "Old Nest: expects 0, really 2",
  ]
  for name in Name.all {
    expect tab.has_text(css("#map-{name.name}"), "was fooled {Int(name == :pip)} time")
  }
}

test "the jays' maps are compared with the pantry as it ends up" {
  tab = into_winter(after(at_step(two_dry_at_41(start(:plain)), 293), [:visit(:nest, :pretend)]))
  expect tab.texts(css("[data-cache=nest] .guess")) == ["3", "3"]
  expect tab.texts(css("[data-cache=nest] .correction")) == ["really 2", "really 2", "missed 2"]
}

test "what's hanging or damp isn't put away, and the winter says nothing of it" {
  (errands, held): (List<Errand>, List<Text>) =
    each(([:pick(:clover), :tend(:treetop)], ["0", "2", "0"]), ([:pick(:clover)], ["2", "0", "0"]))
  recording = after(start(:plain), errands)
  harvest = at_step(recording, 300).replay().harvest
  expect harvest.mushrooms.all(it => it.is_dry() == (it.place == :hanging(:treetop)))
  tab = into_winter(recording)
  expect holdings(tab) == held and not tab.screen().contains("put away")
  expect tab.texts(css("#verdict")) == ["Winter lasts 80 days, and your pantry is empty."]
}

test "on a phone, the winter outlasts a few taps too many on Wait" {
  tab = open_phone("/?autumn=1&jays=wily", 390, 844)
  load_saved(tab, at_step(two_dry_at_41(start(:wily)), 297))
  button = tab.bounding_box("Wait 1")
  for _ in 0..5 {
    tap_at(tab, Point { x: button.x + button.width / 2.0, y: button.y + 6.0 })
    wait(600ms)
  }

  expect tab.texts(css("#true-map #food")) == ["10 of 80 days"]
  wait(2400ms)
  tab.tap("Try this one again")
  expect tab.address() == "/?autumn=1&jays=wily" and tab.is_visible("Shower in 47 steps")
}

const winter_buttons = ["Play a new plain autumn", "Play a new wily autumn", "Try this one again"]

type LastMove = button | key | errand

// The last step is played at once, so no time has passed in the winter when this returns.
fn make_last_move(tab: BrowserTab, move: LastMove) {
  match move {
    :button => tab.click("Wait 5")
    :key => tab.press("1")
    :errand => {
      tab.click("Hollow")
      tab.click(css(".deed", text: "Pretend to bury 3"))
    }
  }
}

test "however winter comes, none of its buttons can be pressed for two seconds, and then all can" {
  set_time_limit(120s)
  at_hollow = after(start(each(:plain, Temper.wily)), [:visit(:hollow, :pretend)])
  tab = open_saved(at_step(at_hollow, 299))
  make_last_move(tab, each(LastMove.all))
  expect tab.count(css(".winter button")) == winter_buttons.size
  expect winter_buttons.all(label => tab.is_disabled(label))
  wait(1900ms)
  expect winter_buttons.all(label => tab.is_disabled(label))
  wait(100ms)
  expect winter_buttons.all(label => tab.is_enabled(label))
}

test "a reloaded winter has no pause" {
  tab = into_winter(start(:plain))
  tab.reload()
  expect winter_buttons.all(label => tab.is_enabled(label))
}
