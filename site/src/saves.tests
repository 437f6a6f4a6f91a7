import test_tabs { BrowserTab, css, open_tab, wait }
import ./rules/errand { Errand }
import ./rules/weather { Weather }
import ./steps { open_game, open_saved, paws, run }

with test_tabs

test "a reload in the middle of an errand keeps the game, and stops the squirrel" {
  tab = open_game()
  run(tab, ["Pick in the moss"])
  tab.click("Treetop")
  wait(600ms)
  tab.reload()
  expect paws(tab) == ["damp", "damp"] and tab.is_disabled("Stop")
  expect tab.is_visible("Shower in 42 steps")
}

test "a link to another autumn doesn't resume this one" {
  tab = open_game()
  run(tab, ["Pick in the moss"])
  tab.visit("/?autumn=2")
  expect paws(tab).is_empty() and tab.address() == "/?autumn=2"
}

test "a bad link or a damaged save starts a new game" {
  tab = open_tab("/?autumn={each("acorn", "0", "10000")}")
  expect Seed.of((tab.address().cut('=').1 else "").to_int() else 0) is not none
  tab.store(:tab, "game", "[")
  tab.reload()
  expect tab.is_visible("Day 1 of 5")
}

// Two boletes are dried on the Treetop and hidden in the Old Nest, and one step is left.
fn nearly_ten_days() -> Recording {
  var steps = List.filled(2, Errand.pick(:moss))
  steps.grow_by(7, :tend(:treetop))
  steps.grow_by(18, :wait)
  steps.push(:tend(:treetop))
  steps.grow_by(4, :visit(:nest, :hide(:dry)))
  steps.grow_by(299 - steps.size, :wait)
  Recording { seed: 1, steps }
}

test "the best score rises, is shared between tabs, and never falls" {
  idle = Recording { seed: 1, steps: List.filled(299, Errand.wait) }
  for (recording, days) in [(idle, 0), (nearly_ten_days(), 10), (idle, 10)] {
    tab = open_saved(recording)
    run(tab, ["Wait 1"])
    expect tab.is_visible("That was autumn no. 1. Your best in any autumn is {days} days.")
  }
}

test "the player is told if the game can't be saved, and can play on" {
  tab = open_game()
  run(tab, ["Pick in the moss"])
  expect not tab.screen().contains("couldn't be saved")
  tab.set_storage_full(true)
  run(tab, ["Pick in the clover"])
  expect tab.screen().contains("couldn't be saved") and paws(tab).size == 4
}

test "a game is still there after a move in a friend's autumn" {
  tab = open_game()
  run(tab, ["Pick in the moss"])
  tab.visit("/?autumn=2")
  run(tab, ["Wait 1"])
  tab.back()
  expect tab.address() == "/?autumn=1" and paws(tab) == ["damp", "damp"]
}

test "a game outlasts its tab, whether or not the player remembers its number" {
  first = open_game()
  run(first, ["Pick in the moss"])
  first.close()
  tab = open_tab(each("/?autumn=1", "/"))
  expect tab.address() == "/?autumn=1" and paws(tab) == ["damp", "damp"]
}

type Linked = Int where 1 <= it <= 3
type Move = step | reload | follow_link(Linked) | reopen(Linked) | give_up
type Moves = List<Move> where it.size <= 20

// How many steps have been played, which the forecast shows until the first shower.
fn steps_played(tab: BrowserTab, seed: Int) -> Int {
  steps_left = tab.texts(css("#outlook"))[0].words().list()[2].to_int() else panic("a count")
  Weather(seed).showers[0] - steps_left
}

test "each autumn keeps its steps until the player agrees to leave it" (moves: Moves) {
  set_time_limit(120s)
  var tab = open_game(), seed = 1, played = Map<Int, Int>()
  for move in moves {
    match move {
      :step => {
        run(tab, ["Wait 1"])
        played.get_or_insert(seed, 0) += 1
      }
      :reload => tab.reload()
      :follow_link(linked) => {
        seed = linked
        tab.visit("/?autumn={seed}")
      }
      :reopen(linked) => {
        seed = linked
        tab.close()
        tab = open_tab("/?autumn={seed}")
      }
      :give_up => {
        tab.click("New autumn")
        if played.swap_remove(seed) is not none { tab.click("Leave it") }
        tab.visit("/?autumn={seed}")
      }
    }

    expect steps_played(tab, seed) == (played.get(seed) else 0)
  }
}
