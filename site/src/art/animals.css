.plumage { fill: color-mix(in srgb, var(--jay) 72%, white); }

.portrait {
  flex: none;
  width: var(--portrait, 2.6rem);
  height: var(--portrait, 2.6rem);
  border-radius: 50%;
  background: color-mix(in srgb, var(--jay) 18%, white);
  box-shadow: 0 0 0 1.5px var(--jay);
}

.tail { transform-origin: -8px -8px; }
.wing { transform-origin: 4px -30px; }
.head { transform-origin: 8px -36px; transition: transform 0.3s; }
.dozing .head { transform: translate(-3px, 6px) rotate(28deg); }
.flying { transform: rotate(24deg); transform-origin: 0 -24px; }
.hovering { transform: scale(0.8); }

@media (prefers-reduced-motion: no-preference) {
  .tail { animation: swish 1.8s ease-in-out infinite alternate; }
  .running { animation: bound 0.13s ease-out infinite alternate; }
  .working { animation: rummage 0.08s 4 alternate; }
  :is(.flying, .hovering) .wing { animation: flap 0.16s ease-in-out infinite alternate; }
  .alert .head { animation: peer 3.4s ease-in-out infinite; }
  .portrait .head { animation: none; }
}

@keyframes swish { to { transform: rotate(-9deg); } }
@keyframes bound { from { transform: rotate(26deg); } to { transform: translateY(-10px) rotate(10deg); } }
@keyframes rummage { from { transform: rotate(14deg); } to { transform: rotate(30deg); } }
@keyframes flap { from { transform: scale(1.3) rotate(-25deg); } to { transform: scale(1.4) rotate(85deg); } }
@keyframes peer { 60%, 100% { transform: none; } 70%, 90% { transform: rotate(12deg); } }
