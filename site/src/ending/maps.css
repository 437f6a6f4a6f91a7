svg { display: block; width: 100%; border-radius: 10px; background: var(--ground); }
.true { --ground: #d5e3f0; --wood: #8493a8; --drift: #fff; }

.believed {
  --ground: color-mix(in srgb, var(--jay) 5%, #f7edd5);
  --wood: color-mix(in srgb, var(--jay) 24%, #f7edd5);
  --drift: color-mix(in srgb, var(--jay) 11%, #f7edd5);
}

.drift { fill: var(--drift); }
.bare { fill: none; stroke: var(--wood); stroke-linecap: round; stroke-linejoin: round; }
.needles { fill: var(--wood); }

.unused { fill: var(--ground); stroke: var(--wood); stroke-width: 2; stroke-dasharray: 4 4; }
.missed { stroke: var(--bad); }
.larder { fill: #ffe9b0; stroke: #74492f; stroke-width: 3; }
.hoard { fill: var(--jay); stroke: white; stroke-width: 3; }
.doubted { fill: white; stroke: var(--jay); stroke-width: 3; }
.strike { fill: none; stroke: #e8452f; stroke-width: 4; stroke-linecap: round; }

text { text-anchor: middle; }
.guess { fill: white; font-size: 28px; font-weight: 700; }
.query, .doubt { fill: var(--jay); font-size: 10.5px; font-weight: 700; }
.query { font-size: 26px; }
.caption, .correction { paint-order: stroke; stroke: var(--ground); stroke-width: 5; stroke-linejoin: round; }
.true .caption { stroke: white; }
.caption { fill: var(--ink); font-size: 12px; }
.correction { fill: var(--bad); font: italic 700 15px var(--font-heading); }
