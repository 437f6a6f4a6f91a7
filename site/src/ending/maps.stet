// Small maps of the wood: the true one, and a jay's.
import ../art/fungi { Fungus }
import ../rules/harvest { Harvest }
import ../rules/winter { Mark }
import ../rules/wood { Cache }

// The places are spread out more evenly than in the wood, to leave room for captions.
table position(cache: Cache) -> (Int, Int) {
  :stump    => (40, 268)
  :stone    => (113, 274)
  :leaves   => (187, 274)
  :log      => (260, 268)
  :hollow   => (150, 176)
  :knothole => (48, 134)
  :nest     => (118, 58)
}

pub view TrueMap(harvest: Harvest) {
  <svg class="true" viewBox="0 0 300 340" role="group" aria-label="Your pantry">
    <BareTrees/>
    for cache in Cache.all {
      hidden = harvest.at(:hidden(cache))
      <Site cache={cache} aria-label="{cache.label}: {hidden.size}">
        <circle r="30" class={if hidden.is_empty() { "unused" } else { "larder" }}/>
        for i, mushroom in hidden key i {
          (x, y) = shelf_place(i, hidden.size)
          <g class="kept" transform="translate({x} {y}) scale(0.66)">
            <Fungus kind={mushroom.kind}/>
          </g>
        }
      </Site>
    }
  </svg>
}

// Mushrooms stand in centered rows of three.
fn shelf_place(index: Int, count: Int) -> (Int, Int) {
  row = index / 3
  in_row = min(count - row * 3, 3)
  (index % 3 * 16 - (in_row - 1) * 8, if count <= 3 { 9 } else { row * 20 - 1 })
}

pub view JayMap(owner: Str, marks: List<Mark>) {
  <svg class="believed" viewBox="0 0 300 340" role="group" aria-label="{owner}'s map">
    <BareTrees/>
    for mark in marks {
      opinion = if mark.is_doubted { "doubted" } else { "expects {mark.believed}" }
      <Site cache={mark.cache} aria-label="{mark.cache.label}: {opinion}, really {mark.actual}">
        if mark.believed > 0 {
          <circle r="27" class="hoard"/>
          if mark.actual == 0 { <path class="strike" d="M-28 22 Q0 4 29 -23"/> }
          <text class="guess" y="10">"{mark.believed}"</text>
        } else if mark.is_doubted {
          <circle r="27" class="doubted"/>
          <text class="query" y="2">"?"</text>
          <text class="doubt" y="14">"doubted"</text>
        } else {
          <circle r="27" class="unused" class.missed={mark.is_wrong()}/>
        }
        if mark.is_wrong() { <text class="correction" y="59">{correction(mark)}</text> }
      </Site>
    }
  </svg>
}

fn correction(mark: Mark) -> Text {
  if mark.believed == 0 { return "missed {mark.actual}" }
  if mark.actual == 0 { "empty!" } else { "really {mark.actual}" }
}

expect correction(Mark { cache: :log, believed: 5, actual: 2, is_doubted: false }) == "really 2"

view Site(cache: Cache, children: view(), ...g) {
  (x, y) = position(cache)

  <g transform="translate({x} {y})" role="img" data-cache={cache.name} ...>
    children()
    <text class="caption" y="44">{cache.label}</text>
  </g>
}

view BareTrees() {
  <path class="drift" d="M0 244 Q80 228 150 242 T300 236 V340 H0Z"/>
  <g class="bare">
    <path d="M150 238 V130" stroke-width="22"/>
    <path d="M150 130 Q148 80 158 40 M48 234 V80 M254 238 V110" stroke-width="9"/>
    <path
      d="M150 136 Q120 112 84 108 M150 136 Q180 112 216 108 M150 96 L120 66 M158 42 l34 -14 M156 48 l-14 -30 M48 84 l2 -44 M48 90 l-24 -24 M48 78 l26 -20"
      stroke-width="4"
    />
    <path
      class="needles"
      d="M254 30 l-20 38 h10 l-20 34 h12 l-18 32 h72 l-18 -32 h12 l-20 -34 h10Z"
    />
  </g>
}
