// From this perch a jay sees the Knothole, the Stump, the Stone and the Hollow.
fn watcher(name: Name) -> Jay {
  var jay = Jay(name, :birch_low)
  jay.settle(false)
  jay
}

// The places that a raid visits, if all of them turn out to be empty.
fn fruitless_raid(edit jay: Jay) -> List<Cache> {
  var visited = List<Cache>()
  jay.begin_raid()
  while jay.target() is not none {
    cache = jay.fly() else continue
    visited.push(cache)
    jay.finish_search(false)
  }

  visited
}

test "a jay counts what goes in and out, but only in its view" {
  var jay = watcher(:pip)
  jay.witness(:stump, :put_in(3))
  jay.witness(:stump, :put_in(2))
  jay.witness(:stump, :took_out(1))
  jay.witness(:stone, :took_out(2))
  jay.witness(:log, :put_in(4))
  expect jay.belief(:stump) == 4 and jay.belief(:stone) == 0 and not jay.saw_used(:log)
}

test "a jay sees nothing while it's away, sheltering or raiding" {
  var jay = Jay(:pip, :birch_low)
  jay.witness(:stone, :put_in(1))
  jay.settle(true)
  jay.witness(:stone, :put_in(1))
  jay.settle(false)
  jay.witness(:stump, :put_in(1))
  jay.begin_raid()
  jay.witness(:stone, :put_in(1))
  expect jay.saw_used(:stump) and not jay.saw_used(:stone)
}

test "a jay that has seen nothing hidden stays on its perch" {
  var jay = watcher(:gall)
  jay.witness(:stone, :took_out(2))
  expect fruitless_raid(edit jay).is_empty()
}

test "Old Gall tries the two richest places in order, and the third on his next raid" {
  var jay = watcher(:gall)
  jay.witness(:stump, :put_in(1))
  jay.witness(:stone, :put_in(4))
  jay.witness(:hollow, :put_in(2))
  expect fruitless_raid(edit jay) == [:stone, :hollow]
  expect fruitless_raid(edit jay) == [:stump]
}

test "Pip tries one place, and in a tie it's the one that he saw used first" {
  var jay = watcher(:pip)
  jay.witness(:hollow, :put_in(2))
  jay.witness(:stump, :put_in(2))
  expect fruitless_raid(edit jay) == [:hollow]
}

test "a flight takes eight steps, and a raid ends at its first find" {
  var jay = watcher(:gall)
  jay.witness(:stump, :put_in(1))
  jay.witness(:stone, :put_in(4))
  jay.begin_raid()
  for _ in 0..7 { expect jay.fly() is none }
  expect jay.fly() == :stone
  jay.finish_search(true)
  expect jay.activity == :watching and jay.favorite() == :stump
}
