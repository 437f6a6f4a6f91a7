// The three trees. Their branches are drawn through the spots and perches of rules/wood.
import ./shapes { Clump }

// The children go between the leaves and the branches.
pub view Trees(children: view()) {
  <OakLeaves/>
  <BirchLeaves/>
  children()
  <g fill="none" stroke-linecap="round" stroke-linejoin="round"><Pine/><Birch/><Oak/></g>
}

pub view Foliage(clump: Clump, color: Literal) {
  <path d={clump.outline()} fill={color}/>
  <path d={clump.flecks()} fill="#fff3c4" opacity="0.28"/>
}

view OakLeaves() {
  <Foliage clump={Clump(505, 150, 205, 112)} color="#d9803a"/>
  <Foliage clump={Clump(385, 118, 92, 62)} color="#e59a44"/>
  <Foliage clump={Clump(520, 66, 112, 52)} color="#eba94e"/>
  <Foliage clump={Clump(630, 140, 96, 74)} color="#f0bb62"/>
  <Foliage clump={Clump(400, 226, 88, 48)} color="#eba94e"/>
  <Foliage clump={Clump(590, 242, 74, 40)} color="#e59a44"/>
}

view Oak() {
  <g fill="#6b4630">
    <path d="M424 590 Q462 566 463 500 Q462 420 472 360 Q488 300 492 240 Q498 190 513 140 H527 Q519 200 519 244 Q522 300 528 360 Q540 430 538 500 Q540 566 580 590 Q545 592 528 582 Q502 600 478 582 Q455 592 424 590Z"/>
    <path d="M486 388 Q444 342 398 330 Q366 318 338 297 L340 290 Q372 306 402 311 Q452 316 496 342Z"/>
    <path d="M512 388 Q556 340 604 328 Q638 316 668 295 L664 288 Q632 304 600 309 Q548 316 504 342Z"/>
    <path d="M500 268 Q452 222 404 196 L408 188 Q462 206 506 236Z"/>
  </g>
  <g stroke="#6b4630" stroke-width="7">
    <path d="M342 294 Q284 288 224 293 M664 292 Q720 286 780 291 M520 146 Q540 124 566 121 Q622 116 682 121"/>
    <path d="M470 466 Q432 440 378 442 M532 462 Q570 436 624 438"/>
    <path d="M518 146 Q508 104 476 82 M430 204 Q384 204 356 176" stroke-width="5"/>
    <path d="M224 293 l-20 -8 M780 291 l20 -9 M682 121 l16 -10 M500 106 l14 -30" stroke-width="3"/>
  </g>
  <path
    d="M478 560 q4 -26 1 -46 M520 566 q-4 -24 0 -44 M484 412 q0 -20 5 -36 M515 404 q0 -22 -5 -44 M503 318 q4 -24 3 -44"
    stroke="#54351f"
    stroke-width="3"
  />
}

view BirchLeaves() {
  <Foliage clump={Clump(118, 150, 104, 104)} color="#e3b93f"/>
  <Foliage clump={Clump(62, 226, 66, 50)} color="#efd062"/>
  <Foliage clump={Clump(140, 76, 66, 48)} color="#efd062"/>
}

view Birch() {
  <path
    d="M140 436 Q162 418 184 417 Q240 412 300 417 M140 214 Q180 180 244 180 M128 440 Q92 412 36 412 M134 200 Q100 176 76 138 M146 316 Q172 296 192 294"
    stroke="#7d6a58"
    stroke-width="6"
  />
  <path
    d="M112 552 Q122 500 118 430 Q116 300 130 180 L138 92 L145 180 Q160 300 152 430 Q152 500 164 552 Q138 560 112 552Z"
    fill="#f7f1e2"
    stroke="#cdbfa5"
    stroke-width="2"
  />
  <path
    d="M120 520 h14 M140 492 h12 M120 462 h10 M138 396 h13 M120 368 h14 M140 256 h10 M127 232 h9 M136 160 h6"
    stroke="#4d4239"
    stroke-width="4"
  />
}

view Pine() {
  for tier in reverse 0..4 {
    <path
      d="M0 0 Q-22 48 -62 84 Q-44 92 -30 84 Q-16 98 0 88 Q16 98 30 84 Q44 92 62 84 Q22 48 0 0Z"
      transform="translate(876 {34 + tier * 38}) scale({0.8 + F64(tier) * 0.22})"
      fill={if tier % 2 == 0 { "#63906a" } else { "#4f7d5c" }}
    />
  }
  <path
    d="M844 552 Q856 500 856 430 L862 272 H882 L885 430 Q884 500 896 552 Q870 560 844 552Z"
    fill="#8a5236"
  />
  <path
    d="M864 438 Q842 420 818 419 Q762 414 702 419 M878 440 Q912 412 972 412 M866 318 Q838 298 814 296 M836 200 Q806 189 770 190"
    stroke="#8a5236"
    stroke-width="6"
  />
  <path d="M866 524 v-22 M876 480 v-20 M868 392 v-24" stroke="#6b3c26" stroke-width="3"/>
}
