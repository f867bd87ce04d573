svg { display: block; width: 100%; height: auto; background: color-mix(in srgb, var(--ground) 45%, var(--card)); }
.site-plan { container-type: inline-size; }

text { fill: var(--foreground); font-size: 12.5px; }
.space rect { fill: var(--card); stroke: var(--foreground); stroke-width: 2.5; transition: fill 0.4s; }
.cover-canvas rect { stroke-width: 1.5; stroke-dasharray: 9 3; }
.cover-open_air rect { fill: var(--ground); stroke: var(--muted-foreground); stroke-width: 1; stroke-dasharray: 2 3; }
.cover-open_air .space-name { font-style: italic; }
.being-reset rect { fill: color-mix(in srgb, var(--foreground) 13%, var(--card)); }
.closed { text-anchor: middle; font: italic 17px var(--font-heading); }
.no-room { fill: var(--trouble); font-weight: 700; }

.rain { stroke: var(--rain); stroke-dasharray: 11 29; opacity: 0.55; }
.guest { fill: var(--stage); }
.guest.stranded { fill: var(--trouble); }

@media (prefers-reduced-motion: no-preference) {
  .guest { transition: translate 0.8s ease-in-out, fill 0.4s; }
  .rain { animation: fall 0.5s linear; animation-iteration-count: var(--rainfall, 0); }
}

@keyframes fall {
  to { stroke-dashoffset: -40; }
}

@container (max-width: 26rem) {
  .space-name { font-size: 17px; }
  .no-room, .closed { font-size: 19px; }
}
