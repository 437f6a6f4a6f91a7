// The far woods, the forest floor and the hiding places.
import ../rules/wood { Cache }
import ./shapes { Clump }
import ./trees { Foliage }

pub view Land() {
  <path d="M0 440 Q150 380 330 430 T680 420 T1000 400 V660 H0Z" fill="#c9b9a0" opacity="0.35"/>
  <g fill="#d9b57e" opacity="0.55">
    for i in 0..9 {
      <path d={Clump(F64(i) * 125.0, 520.0 - F64(i * 7 % 3) * 14.0, 92, 56).outline()}/>
    }
  </g>
  <path d="M0 530 Q200 510 420 532 T1000 522 V660 H0Z" fill="#aeb067"/>
  <path d="M0 574 Q260 548 520 570 T1000 562 V660 H0Z" fill="#959f56"/>
  <path d="M0 636 Q240 610 520 634 T1000 628 V810 H0Z" fill="#7f8d4a"/>
  <path d={Clump(500, 596, 560, 56).flecks()} fill="#d98b3d" opacity="0.6"/>
}

// A hiding place, drawn around the origin.
pub view Hideout(cache: Cache) {
  match cache {
    :stump => <Stump/>
    :stone => <Stone/>
    :leaves => <LeafPile/>
    :log => <FallenLog/>
    :hollow => <Hole size={21} rim="#8b6142"/>
    :knothole => <Hole size={13} rim="#b3a288"/>
    :nest => <Nest/>
  }
}

view Stump() {
  <path d="M-38 14 Q-26 4 -26 -24 H26 Q26 4 38 14 Q0 22 -38 14Z" fill="#74492f"/>
  <path d="M-14 -12 v20 M4 -10 v24 M17 -14 v18" stroke="#573520" stroke-width="2.5"/>
  <ellipse cy="-24" rx="26" ry="9" fill="#e6c48e"/>
  <ellipse cy="-24" rx="14" ry="4.5" fill="none" stroke="#bd935a" stroke-width="2"/>
}

view Stone() {
  <path d="M-38 14 Q-40 -12 -18 -26 Q6 -36 26 -20 Q42 -4 37 14 Q0 21 -38 14Z" fill="#8f9195"/>
  <path d="M-32 -10 Q-26 -24 -10 -29 Q10 -33 22 -23 Q8 -14 -4 -18 Q-16 -6 -32 -10Z" fill="#6d8a45"/>
  <path d="M-12 17 Q2 0 18 17Z" fill="#38261a"/>
}

view LeafPile() {
  <Foliage clump={Clump(0, -4, 34, 16)} color="#a8481f"/>
  <Foliage clump={Clump(-8, -14, 20, 12)} color="#d0702c"/>
  <Foliage clump={Clump(18, 2, 18, 9)} color="#e39c3c"/>
}

view FallenLog() {
  <path d="M-28 -22 L40 -28 Q54 -10 42 10 L-28 16Z" fill="#74492f"/>
  <path d="M-4 -12 l34 -3 M4 2 l32 -3" stroke="#573520" stroke-width="2.5"/>
  <ellipse cx="-28" cy="-3" rx="14" ry="19" fill="#38261a" stroke="#d9b57e" stroke-width="5"/>
}

view Hole(size: Int, rim: Literal) {
  <ellipse cy="-8" rx={size} ry={size + 7} fill="#2e1d12" stroke={rim} stroke-width="5"/>
}

view Nest() {
  <path d="M-34 -10 Q-30 18 0 18 Q30 18 34 -10Z" fill="#86602f"/>
  <ellipse cy="-10" rx="32" ry="8" fill="#3d2816" stroke="#a67c42" stroke-width="4"/>
  <path d="M-40 -4 L14 12 M40 -6 L-10 13 M-26 10 L30 0" stroke="#c9a264" stroke-width="2"/>
}
