// What the player can ask of the squirrel.
import json { Json }
import ./harvest { Dryness }
import ./wood { Cache, Patch, Spot, Twig }

// What the squirrel can do at a hiding place.
pub type Deed = hide(Dryness) | pretend | dig_up
Deed is Json

pub type Errand = pick(Patch) | tend(Twig) | visit(Cache, Deed) | wait
Errand is Json

// Waiting has no spot, since it's done wherever the squirrel is.
pub fn Errand.spot(self) -> Spot? {
  match self {
    :pick(patch) => patch.spot
    :tend(twig) => twig.spot
    :visit(cache, _) => cache.spot
    :wait => none
  }
}
