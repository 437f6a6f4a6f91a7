// The mushrooms that are still growing.
import random { Rng }
import ./harvest { Harvest, Kind, paws_hold }
import ./wood { Patch }

const patch_holds = 3

pub type Patches { kinds: Map<Patch, List<Kind>> }

pub fn Patches.new(edit rng: Rng) -> Patches {
  var patches = Patches { kinds: Map() }
  for _ in 0..2 { patches.sprout_everywhere(edit rng) }
  patches
}

pub fn Patches.growing(self, patch: Patch) -> List<Kind> { @kinds.get(patch) else [] }

pub fn Patches.sprout_somewhere(edit self, edit rng: Rng) {
  patch = Patch.all[rng.below(Patch.all.size)]
  @sprout(patch, edit rng)
}

pub fn Patches.sprout_everywhere(edit self, edit rng: Rng) {
  for patch in Patch.all { @sprout(patch, edit rng) }
}

fn Patches.sprout(edit self, patch: Patch, edit rng: Rng) {
  kind = Kind.all[rng.below(Kind.all.size)]
  edit kinds = @kinds.get_or_insert(patch, [])
  if kinds.size < patch_holds { kinds.push(kind) }
}

// Picks as many as the squirrel can carry, and returns how many that was.
pub fn Patches.pick(edit self, patch: Patch, edit harvest: Harvest) -> Int {
  proved require harvest.is_within_limits()
  spec growing = (old self).growing(patch)
  claim harvest.has_picked(growing, old harvest)
  claim result == harvest.mushrooms.size - old harvest.mushrooms.size
  claim @growing(patch) == growing[..growing.size - result]

  edit kinds = @kinds.get_or_insert(patch, [])
  var count = 0
  while kinds.last() is some(kind) and harvest.pick(kind) {
    invariant 0 <= count <= growing.size and kinds == growing[..growing.size - count]
    invariant harvest.count(:carried) == (old harvest).count(:carried) + count <= paws_hold

    // What has left the patch so far is what the record has gained.
    invariant harvest.has_picked(growing[growing.size - count..], old harvest)

    _ = kinds.pop()
    count += 1
  }

  count
}
