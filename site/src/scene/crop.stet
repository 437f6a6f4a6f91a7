// The mushrooms in the picture: growing, hanging and carried.
import ../art/fungi { Fungus }
import ../play
import ../rules/harvest { Mushroom, twig_holds }
import ../rules/wood { Patch, Twig }
import ./frame { At }

const growing_places = [(0, 6), (-28, -2), (28, 0)]

pub view Growing(patch: Patch) {
  <At spot={patch.spot} data-patch={patch.name}>
    <ellipse rx="48" ry="14" fill="#5f7338" opacity="0.6"/>
    <path class="grass" d="M-48 0 l-5 -13 M-45 0 l1 -17 M48 2 l5 -14 M45 2 l-1 -11"/>
    for i, kind in play.game.patches.growing(patch) key i {
      (x, y) = growing_places[i]
      <g transform="translate({x} {y}) scale(1.15)"><g class="sprout"><Fungus kind={kind}/></g></g>
    }
  </At>
}

pub view Hanging(twig: Twig) {
  <At spot={twig.spot} data-twig={twig.name}>
    for i in play.game.harvest.count(:hanging(twig))..twig_holds {
      <circle class="vacancy" cx={i * 30 - 45} cy="22" r="10"/>
    }
    for i, mushroom in play.game.harvest.at(:hanging(twig)) key i {
      <g transform="translate({i * 30 - 45} 4)"><Drying mushroom={mushroom}/></g>
    }
  </At>
}

// The bar under a mushroom fills as it dries, and becomes a star when it's ready.
view Drying(mushroom: Mushroom) {
  whole = mushroom.kind.drying_steps

  <g transform="rotate(180)"><g class="sprout"><Fungus kind={mushroom.kind}/></g></g>
  <g transform="translate(0 35)">
    if mushroom.is_dry() {
      <path class="ready" d="M0 -9 Q1 -1 9 0 Q1 1 0 9 Q-1 1 -9 0 Q-1 -1 0 -9Z"/>
    } else {
      <rect x="-12" y="-3.5" width="24" height="7" rx="3" fill="#2f4f6e"/>
      <rect
        class="dried"
        x="-11"
        y="-2.5"
        width={22 * (whole - mushroom.sun_needed) / whole}
        height="5"
        rx="2"
      />
    }
  </g>
}

pub view Armful() {
  for i, mushroom in play.game.harvest.at(:carried) key i {
    <g transform="translate(17 -16) rotate({30 + i * 27}) scale(0.8)">
      <Fungus kind={mushroom.kind}/>
    </g>
  }
}
