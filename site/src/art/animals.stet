// The squirrel and the jays. Each faces right, with its feet on the origin.
import ../rules/jay { Name }

pub type Gait = sitting | running | working

// The children are what it holds in its paws.
pub view Squirrel(gait: Gait, children: view()) {
  <g class="squirrel {gait.name}" stroke="#5e2410" stroke-width="1.5" stroke-linejoin="round">
    <g class="tail">
      <path
        d="M-10 -4 Q-40 -4 -36 -30 Q-34 -42 -46 -42 Q-46 -66 -24 -64 Q-4 -60 -10 -36 Q-14 -22 -6 -16Z"
        fill="#d9622b"
      />
      <path
        d="M-22 -14 Q-28 -24 -22 -38 Q-18 -54 -32 -54"
        fill="none"
        stroke="#f4a065"
        stroke-width="4"
        stroke-linecap="round"
      />
    </g>
    <path d="M-14 -4 Q-20 -26 2 -36 L16 -30 Q20 -14 10 -4 Q20 -4 19 0 H-8Z" fill="#c9501f"/>
    <path d="M13 -30 Q19 -16 9 -5 Q2 -16 7 -29Z" fill="#fff1dc" stroke="none"/>
    <path d="M-8 -19 Q6 -18 4 -4" fill="none"/>
    <path d="M10 -48 L13 -62 L18 -47Z M2 -44 L2 -63 L12 -48Z" fill="#b5431a"/>
    <path d="M0 -38 Q0 -51 13 -50 Q23 -48 28 -38 Q24 -29 11 -29 Q2 -30 0 -38Z" fill="#d35a24"/>
    <g stroke="none">
      <circle cx="16" cy="-41" r="4.2" fill="#fff1dc"/>
      <circle cx="16.5" cy="-41" r="2.8" fill="#24120a"/>
      <circle cx="27.5" cy="-38" r="2" fill="#24120a"/>
    </g>
    children()
    <path
      d="M6 -24 Q12 -16 20 -18"
      fill="none"
      stroke="#b5431a"
      stroke-width="5"
      stroke-linecap="round"
    />
  </g>
}

pub type Pose = alert | dozing | hovering | flying

pub view Bird(name: Name, pose: Pose) {
  <g
    class="bird {pose.name} jay-{name.name}"
    stroke="#2b2430"
    stroke-width="1.4"
    stroke-linejoin="round"
  >
    if pose is :alert | :dozing {
      <path d="M-3 -10 V0 h5 M5 -10 V0 h5" fill="none" stroke-width="2"/>
    }
    <path d="M-10 -20 L-40 -2 L-34 4 L-6 -10Z" fill="#2b2430"/>
    <path class="plumage" d="M-18 -12 Q-12 -36 4 -42 L19 -36 Q22 -10 2 -8Z"/>
    <path d="M17 -32 Q19 -12 2 -9 Q10 -20 9 -33Z" fill="#fff" opacity="0.6" stroke="none"/>
    <Head name={name} is_awake={pose != :dozing}/>
    <g class="wing">
      <path d="M6 -32 Q8 -14 -26 -8 Q-16 -36 6 -32Z" fill="#37303f"/>
      <path d="M5 -31 Q6 -22 -4 -17 L-13 -26 Q-6 -33 5 -31Z" fill="#8fd0ff"/>
      <path d="M-7 -29 l7 9 M-1 -31 l5 6" stroke="#1d4f9c" stroke-width="2"/>
      <path d="M-15 -21 l5 6" stroke="#fff" stroke-width="3"/>
    </g>
  </g>
}

view Head(name: Name, is_awake: Bool) {
  <g class="head">
    <path class="plumage" d={crest(name)}/>
    <path d="M21 -48 L35 -43 L21 -39Z" fill="#2b2430"/>
    <circle class="plumage" cx="12" cy="-44" r="11.5"/>
    <path d="M21 -39 Q16 -38 12 -34" fill="none" stroke-width="4" stroke-linecap="round"/>
    if is_awake {
      <circle cx="15" cy="-46" r="4.6" fill="#fff"/>
      <circle cx="16.4" cy="-45.4" r="1.6" fill="#2b2430"/>
      <path d="M9 -52 L21 -48.5" stroke-width="2.4" stroke-linecap="round"/>
    } else {
      <path d="M11 -46 q4 4 8 0" fill="none" stroke-width="2"/>
    }
  </g>
}

// The crests differ, so that color isn't the only way to tell the jays apart.
table crest(name: Name) -> Str {
  :pip   => "M17 -54 L-6 -64 L2 -44Z"
  :madge => "M14 -54 Q16 -68 7 -60 Q0 -68 1 -56 Q-8 -56 2 -46Z"
  :gall  => "M19 -52 L16 -67 L11 -58 L4 -69 L3 -57 L-8 -61 L-2 -51 L-9 -47 L2 -42Z"
}

pub view Portrait(name: Name) {
  <svg class="portrait jay-{name.name}" viewBox="-14 -72 52 52" aria-hidden="true">
    <Bird name={name} pose={:alert}/>
  </svg>
}
