<svg xmlns="http://www.w3.org/2000/svg" viewBox="-16 -30 32 32" stroke="#4a2c1a" stroke-linejoin="round">
  <path d="M-4 0 L-2.5 -16 H2.5 L4 0Z" fill="#fffaf0"/>
  <path d="M-13 -14 Q-11 -28 0 -28 Q11 -28 13 -14Z" fill="#dc3526"/>
  <path d="M-7 -18 h0 M-2 -24 h0 M2 -18 h0 M7 -21 h0" stroke="#fff" stroke-width="3.4" stroke-linecap="round"/>
</svg>
