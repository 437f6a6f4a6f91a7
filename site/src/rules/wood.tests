expect route(:moss, :moss).is_empty()
expect route(:moss, :nest) == [:oak_foot, :hollow, :oak_fork, :high_fork, :nest]

test "the squirrel leaps between trees when that's shorter than the ground" {
  expect route(:birch_twig, :east_bough) == [:birch_fork, :knothole, :east_bough]
}

test "every route follows the trails, and no neighbor has a shortcut" {
  for start in Spot.all {
    for goal in Spot.all {
      if start == goal { continue }
      steps = route(start, goal).size
      expect neighbors(start).has(start.toward(goal))
      expect neighbors(start).all(other => route(other, goal).size >= steps - 1)
    }
  }
}

test "no hiding place is always safe, or always watched" {
  for cache in Cache.all {
    expect 2 <= Perch.all.count(perch => overlooks(perch, cache)) <= 4
  }
}

test "a jay sees nothing behind its back" {
  for perch in Perch.all {
    for cache in Cache.all {
      if overlooks(perch, cache) { expect (cache.spot.x < perch.x) == perch.faces_left }
    }
  }
}

test "hiding places are ordered by steps, and not as the jay flies, with ties in a fixed order" {
  expect nearest_first(:ferns) == [:stump, :stone, :knothole, :hollow, :leaves, :log, :nest]
  expect nearest_first(:hollow) == [:hollow, :stone, :leaves, :nest, :knothole, :stump, :log]
}
