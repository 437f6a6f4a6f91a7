.dawn { --zenith: #b5d8e2; --horizon: #fde3c6; }
.day { --zenith: #9fd0e4; --horizon: #dcecdf; }
.dusk { --zenith: #a59cc9; --horizon: #fbc59a; }
.rain { --zenith: #8495a6; --horizon: #c3ced2; }

stop { transition: stop-color 1.2s; }
.zenith { stop-color: var(--zenith); }
.horizon { stop-color: var(--horizon); }
.rain .sun { opacity: 0; }

.clouds { fill: #6f8094; opacity: 0.8; transform: translateY(-130px); }
.overcast { transform: none; }

.pool { opacity: 0; transition: opacity 0.6s; }
.lit { opacity: 0.9; }

.falling { fill: #d9803a; opacity: 0; }
.rainfall { opacity: 0.65; }

@media (prefers-reduced-motion: no-preference) {
  .sun { transition: transform var(--step) linear, opacity 0.6s; }
  .clouds { transition: transform 1.2s; }
  .falling { animation: fall 13s linear infinite; }
  .rainfall { animation: pour 0.35s linear infinite; }
}

@keyframes pour { to { transform: translateY(120px); } }

@keyframes fall {
  10%, 90% { opacity: 0.9; }
  35% { transform: translate(50px, 150px) rotate(140deg); }
  65% { transform: translate(10px, 290px) rotate(30deg); }
  100% { transform: translate(80px, 440px) rotate(220deg); }
}
