.grass { stroke: #4c6230; stroke-width: 3; stroke-linecap: round; }
.vacancy { fill: #ffffff30; stroke: #6b463070; stroke-width: 1.5; stroke-dasharray: 3 4; }
.dried { fill: #ffd75e; }
.ready { fill: #fffbe0; stroke: #9a6200; stroke-width: 1.5; }

@media (prefers-reduced-motion: no-preference) {
  .sprout { animation: sprout 0.45s cubic-bezier(0.3, 1.7, 0.5, 1); }
  .ready { animation: twinkle 0.7s ease-in-out infinite alternate; }
}

@keyframes sprout { from { transform: scale(0.2, 0); } }
@keyframes twinkle { to { transform: scale(1.3); } }
