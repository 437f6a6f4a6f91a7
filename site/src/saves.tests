import json
import random
import test_tabs { BrowserTab, css, open_tab, wait }
import ./rules/weather { Weather }
import ./testing/games { after, at_step, hidden_under_pips_beak, start, two_dry_at_41, two_hanging }
import ./testing/tabs { into_winter, open_game, open_saved, open_wily, pass_steps, paws, run }

with test_tabs

test "a reload in the middle of an errand keeps the game, and stops the squirrel" {
  tab = open_game()
  run(tab, ["Pick in the moss"])
  tab.click("Treetop")
  wait(600ms)
  tab.reload()
  expect paws(tab) == ["damp", "damp"] and tab.is_disabled("Stop")
  expect tab.is_visible("Shower in 42 steps")
}

test "a link to another autumn doesn't resume this one" {
  tab = open_game()
  run(tab, ["Pick in the moss"])
  tab.visit("/?autumn=2")
  expect paws(tab).is_empty() and tab.address() == "/?autumn=2"
}

test "a bad link or a damaged save starts a new game" {
  tab = open_tab("/?autumn={each("acorn", "0", "10000")}")
  expect Seed.of((tab.address().cut('=').1 else "").to_int() else 0) is not none
  tab.store(:tab, "game", "[")
  tab.store(:local, "unfinished", "[")
  tab.reload()
  expect tab.is_visible("Day 1 of 5")
}

// What this game's winter says of the best score.
fn best_after(recording: Recording) -> Text { into_winter(recording).texts(css("#best")).join("") }

test "the best score rises, is shared between tabs, and never falls" {
  idle = start(:plain)
  stocked = after(at_step(two_hanging(idle), 27), [:tend(:treetop), :visit(:nest, :hide(:dry))])
  for (recording, days) in [(idle, 0), (stocked, 10), (idle, 10)] {
    expect best_after(recording)
      == "That was plain autumn no. 1. Your best in any plain autumn is {days} days."
  }
}

test "the player is told if the game can't be saved, and can play on" {
  tab = open_game()
  run(tab, ["Pick in the moss"])
  expect not tab.screen().contains("couldn't be saved")
  tab.set_storage_full(true)
  run(tab, ["Pick in the clover"])
  expect tab.screen().contains("couldn't be saved") and paws(tab).size == 4
}

test "a game is still there after a move in a friend's autumn" {
  tab = open_game()
  run(tab, ["Pick in the moss"])
  tab.visit("/?autumn=2")
  run(tab, ["Wait 1"])
  tab.back()
  expect tab.address() == "/?autumn=1" and paws(tab) == ["damp", "damp"]
}

test "a game outlasts its tab, whether or not the player remembers its number" {
  first = open_game()
  run(first, ["Pick in the moss"])
  first.close()
  tab = open_tab(each("/?autumn=1", "/"))
  expect tab.address() == "/?autumn=1" and paws(tab) == ["damp", "damp"]
}

// How many steps have been played, which the forecast shows until the first shower.
fn steps_played(tab: BrowserTab, seed: Int) -> Int {
  steps_left = tab.texts(css("#outlook"))[0].words().list()[2].to_int() else panic("a count")
  Weather(seed).showers[0] - steps_left
}

type Move = step | reload | follow_link | reopen | give_up

// Loading a page is slow, so this draws a few long runs, and not hundreds of short ones.
test "each autumn keeps its steps until the player agrees to leave it" {
  set_time_limit(120s)
  var tab = open_game(), seed = 1, played = Map<Int, Int>(), rng = random.new(each(0..3))
  var moves = Move.all.flat_map(move => List.filled(if move == :step { 14 } else { 4 }, move))
  rng.shuffle(edit moves)
  for move in moves {
    match move {
      :step => {
        run(tab, ["Wait 1"])
        played.get_or_insert(seed, 0) += 1
      }
      :reload => tab.reload()
      :follow_link => {
        seed = 1 + rng.below(2)
        tab.visit("/?autumn={seed}")
      }
      :reopen => {
        seed = 1 + rng.below(2)
        tab.close()
        tab = open_tab("/?autumn={seed}")
      }
      :give_up => {
        tab.click("New autumn")
        tab.click("Plain autumn")
        if played.swap_remove(seed) is not none { tab.click("Leave it") }
        tab.visit("/?autumn={seed}")
      }
    }

    expect steps_played(tab, seed) == (played.get(seed) else 0)
  }
}

test "two tabs that play one autumn at once each keep their own game" {
  (picker, idler) = (open_game(), open_game())
  picker.click("Pick in the ferns")
  run(idler, ["Wait 5"])
  picker.reload()
  idler.reload()
  expect steps_played(picker, 1) == 4 and steps_played(idler, 1) == 5
  picker.close()
  idler.close()

  // The later game comes back first, and the other once that's been given up.
  tab = open_game()
  expect steps_played(tab, 1) == 5
  run(tab, ["New autumn", "Plain autumn", "Leave it"])
  expect steps_played(open_game(), 1) == 4
}

test "winter outlasts a reload, but a new tab starts that autumn afresh" {
  tab = open_saved(at_step(start(:plain), 298))
  run(tab, ["Wait 5"])
  tab.reload()
  expect tab.is_visible("Try this one again")
  expect open_game().is_visible("Day 1 of 5")
}

test "a game that an earlier version saved is resumed" {
  tab = open_game()
  tab.store(:tab, "game", `{"seed":1,"steps":["wait",{"pick":"moss"},{"pick":"moss"}]}`)
  tab.reload()
  expect steps_played(tab, 1) == 3 and paws(tab) == ["damp", "damp"]
}

test "the two kinds of a number are saved and resumed apart" {
  set_time_limit(120s)
  tab = open_game()
  pass_steps(tab, 10)
  tab.visit("/?autumn=1&jays=wily")
  pass_steps(tab, 20)
  for (link, address, steps) in [
    ("/?autumn=1&jays=wily", "/?autumn=1&jays=wily", 20),
    ("/?autumn=1", "/?autumn=1", 10),
    ("/?autumn=1&jays=owl", "/?autumn=1", 10),
    ("/", "/?autumn=1&jays=wily", 20),
    ("/?jays=owl", "/?autumn=1", 10),
    ("/?jays=wily", "/?autumn=1&jays=wily", 20),
  ] {
    tab.visit(link)
    expect tab.address() == address and steps_played(tab, 1) == steps
    expect steps_played(open_tab(link), 1) == steps
  }
}

test "two tabs that play the two kinds at once, in the same way, each keep their game" {
  (plain, wily) = (open_game(), open_wily())
  plain.click("Wait 1")
  run(wily, ["Wait 5"])
  plain.close()
  wily.close()
  expect steps_played(open_game(), 1) == 1 and steps_played(open_wily(), 1) == 5
}

test "a first visit is plain, unless its address says otherwise" {
  expect not open_tab("/").address().contains("jays")
  expect open_tab("/?jays=wily").address().ends_with("&jays=wily")
}

test "each kind has its own best score" {
  wily_best = "That was wily autumn no. 1. Your best in any wily autumn is 10 days."
  expect best_after(hidden_under_pips_beak()) == wily_best
  expect best_after(start(:plain)).ends_with("Your best in any plain autumn is 0 days.")
  expect best_after(start(:wily)) == wily_best
}

test "the games and the best score from before there were two kinds are plain" {
  tab = open_tab("/?autumn=2")
  tab.store(:local, "unfinished", `{"games":[{"seed":1,"steps":["wait","wait"]}]}`)
  tab.store(:local, "best", "42")
  expect steps_played(open_wily(), 1) == 0 and steps_played(open_game(), 1) == 2
  expect best_after(start(:wily)).ends_with("wily autumn is 0 days.")
  expect best_after(start(:plain)).ends_with("plain autumn is 42 days.")
}

test "a wily autumn that's tried again is still wily" {
  tab = open_saved(at_step(start(:wily), 300))
  run(tab, ["Try this one again", "Wait 1"])
  tab.reload()
  expect tab.address() == "/?autumn=1&jays=wily" and steps_played(tab, 1) == 1
}

test "a game that ended before there was putting away gains by it, and can beat the best score" {
  (kept, best) = each((4, 10), (42, 42))
  tab = open_game()
  tab.store(:local, "best", "{kept}")
  reopened = open_saved(at_step(two_dry_at_41(start(:plain)), 300))
  expect reopened.texts(css("#food")) == ["10 of 80 days"]
  expect reopened.has_text(css("#best"), "plain autumn is {best} days.")
  expect best_after(start(:plain)).ends_with("plain autumn is {best} days.")
  expect best_after(start(:wily)).ends_with("wily autumn is 0 days.")
}

// The tab that's returned has played to step 5, and another has carried its game on to step 20.
fn left_behind() -> BrowserTab {
  tab = open_game()
  pass_steps(tab, 5)
  other = open_tab("/")
  pass_steps(other, 15)
  other.close()
  tab
}

test "a game that the bare address resumed is still there after a reload" {
  tab = left_behind()
  tab.visit("/")
  expect tab.is_visible("Shower in 27 steps")
  tab.reload()
  expect tab.is_visible("Shower in 27 steps")
  run(tab, ["Wait 1"])
  expect steps_played(open_game(), 1) == 21
}

test "a tab that's left behind keeps its own game, even after a look at another autumn" {
  tab = left_behind()
  tab.reload()
  expect steps_played(tab, 1) == 5
  for link in ["/?autumn=2", "/?autumn=1&jays=wily", "/?autumn=1"] { tab.visit(link) }
  expect steps_played(tab, 1) == 5

  // Once it has caught up, the later game is its own.
  for link in ["/", "/?autumn=2", "/?autumn=1"] { tab.visit(link) }
  expect steps_played(tab, 1) == 20
}

test "a tab that has made no move stays at step 0 when it's reloaded" {
  tab = open_game()
  pass_steps(open_game(), 5)
  tab.reload()
  expect steps_played(tab, 1) == 0
}

// A test's Back loads the page afresh, so this does what a browser does with one that it has kept.
test "a page that Back brings out of memory has the same game after a reload" {
  tab = open_game()
  pass_steps(tab, 5)
  tab.hide()
  tab.store(:tab, "game", json.encode(at_step(start(:plain), 20)), is_heard: false)
  tab.show()
  expect steps_played(tab, 1) == 5
  tab.reload()
  expect steps_played(tab, 1) == 5
}

test "a winter is still there after a look at another autumn" {
  tab = into_winter(start(:plain))
  tab.visit("/?autumn=2")
  tab.visit("/?autumn=1")
  expect tab.is_visible("Try this one again")
}

type Turn = bare | kind_only | plain | wily | another | back | new_tab | step | give_up

// All that a player can see of which game this is, and how far it has got.
fn game_shown(tab: BrowserTab) -> (Text, List<Text>) {
  (tab.address(), tab.texts(css("#day, #outlook, #ledger dd")))
}

test "however two tabs came by their games, a reload changes neither" {
  set_time_limit(240s)
  var tabs = [left_behind(), open_wily()], rng = random.new(each(0..3))
  var turns = Turn.all.flat_map(turn => List.filled(if turn == :step { 6 } else { 2 }, turn))
  rng.shuffle(edit turns)
  for turn in turns {
    which = rng.below(2)
    tab = tabs[which]
    match turn {
      :bare => tab.visit("/")
      :kind_only => tab.visit("/?jays=wily")
      :plain => tab.visit("/?autumn=1")
      :wily => tab.visit("/?autumn=1&jays=wily")
      :another => tab.visit("/?autumn=2")
      :back => {
        tab.visit("/?autumn=3")
        tab.back()
      }
      :new_tab => {
        tab.close()
        tabs[which] = open_tab(if rng.below(2) == 0 { "/" } else { "/?autumn=1" })
      }
      :step => run(tab, [if rng.below(2) == 0 { "Wait 1" } else { "Pick in the moss" }])
      :give_up => {
        run(tab, ["New autumn", "Plain autumn"])
        if tab.is_visible("Leave it") { tab.click("Leave it") }
      }
    }

    for each_tab in tabs {
      shown = game_shown(each_tab)
      each_tab.reload()
      expect game_shown(each_tab) == shown
    }
  }
}

test "leaving a winter keeps a second try at that autumn, even one that began the same way" {
  set_time_limit(120s)
  tab = open_saved(at_step(start(:plain), 300))
  second_try = open_game()
  pass_steps(second_try, 5)
  second_try.close()
  clicks: List<Str> =
    each(["Play a new plain autumn"], ["Try this one again"], ["New autumn", "Wily autumn"])
  run(tab, clicks)
  expect tab.is_visible("Day 1 of 5") and steps_played(open_game(), 1) == 5
}
