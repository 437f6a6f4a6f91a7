// A mushroom, about 28 units tall, that stands on the origin.
import ../rules/harvest { Kind }

pub view Fungus(kind: Kind) {
  <g stroke="#4a2c1a" stroke-width="1.3" stroke-linejoin="round">
    match kind {
      :chanterelle => <Chanterelle/>
      :agaric => <Agaric/>
      :bolete => <Bolete/>
    }
  </g>
}

view Chanterelle() {
  <path d="M-3 0 Q-2 -11 -12 -20 Q-8 -26 0 -23 Q8 -27 12 -20 Q2 -11 3 0Z" fill="#ffc233"/>
  <path d="M-10 -19 Q0 -16 10 -19 M-4 -16 l3 7 M4 -16 l-3 7" fill="none" stroke="#c77d0a"/>
}

view Agaric() {
  <path d="M-4 0 L-2.5 -16 H2.5 L4 0Z" fill="#fffaf0"/>
  <path d="M-13 -14 Q-11 -28 0 -28 Q11 -28 13 -14Z" fill="#dc3526"/>
  <path
    d="M-7 -18 h0 M-2 -24 h0 M2 -18 h0 M7 -21 h0"
    stroke="#fff"
    stroke-width="3.4"
    stroke-linecap="round"
  />
}

view Bolete() {
  <path d="M-6 0 Q-10 -6 -5 -17 H5 Q10 -6 6 0Z" fill="#f3e2bd"/>
  <path d="M-13 -15 Q-14 -28 0 -28 Q14 -28 13 -15 Q0 -12 -13 -15Z" fill="#8d4f26"/>
  <path
    d="M-8 -21 q2 -4 7 -4"
    fill="none"
    stroke="#c58a55"
    stroke-width="2"
    stroke-linecap="round"
  />
}

// A mushroom by itself, for use among text.
pub view Specimen(kind: Kind) {
  <svg class="specimen" viewBox="-15 -29 30 30" role="img" aria-label={kind.label}>
    <Fungus kind={kind}/>
  </svg>
}
