fn after(errands: [Errand]) -> Game {
  var game = Game(1)
  for errand in errands { game.send(errand) }
  game
}

fn snag_after(errands: [Errand], errand: Errand) -> Snag? {
  if rehearse(after(errands), errand).outcome is :in_vain(snag) { snag } else { none }
}

test "a plan starts where the squirrel's errands end" {
  plan = rehearse(after([:pick(:moss)]), :visit(:hollow, :hide(:damp)))
  expect plan.start == :moss and plan.route == [:oak_foot, :hollow] and plan.steps() == 3
  expect plan.outcome is :done(:visited(:hollow, :hide(:damp), 2, _))
}

test "each errand that's in vain has its own reason" {
  fill: List<Errand> = [:pick(:moss), :pick(:clover)]
  refill: List<Errand> = [:pick(:ferns), :pick(:needles)]
  hang = fill + [Errand.tend(:pine)]
  hide = Errand.visit(:log, :hide(:damp))
  expect snag_after([:pick(:moss)], :pick(:moss)) == :nothing_growing
  expect snag_after(fill, :pick(:ferns)) == :paws_full
  expect snag_after([], :tend(:pine)) == :none_carried(:damp)
  expect snag_after(hang, :tend(:pine)) == :not_dry_yet
  expect snag_after(hang + refill, :tend(:pine)) == :twig_full
  expect snag_after(fill, :visit(:log, :hide(:dry))) == :none_carried(:dry)
  expect snag_after(fill + [hide] + refill + [hide], hide) == :cache_full
  expect snag_after(fill + [hide], :visit(:log, :dig_up)) == :nothing_to_dig
}

test "an errand can end on the very last step, and no later" {
  expect snag_after(List.filled(298, Errand.wait), :pick(:moss)) is none
  expect snag_after(List.filled(299, Errand.wait), :pick(:moss)) == :too_late
}

test "the witnesses that a plan warns of are the jays that then remember" {
  var game = Game(each(1..4))
  for _ in 0..each(0, 70, 130, 200) { game.send(:wait) }
  cache = each(:stump, :hollow, :nest, wood.Cache.log)
  warned = rehearse(game, :visit(cache, :pretend)).witnesses()
  game.send(:visit(cache, :pretend))
  game.finish_errands()
  expect game.jays.filter(jay => jay.saw_used(cache)).map(jay => jay.name) == warned
}
