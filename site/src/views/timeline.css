.timeline { display: grid; grid-template-columns: auto minmax(0, 1fr); gap: 0.6rem; padding-right: 1rem; font-size: 0.75rem; print-color-adjust: exact; }
.chart, .lane, .hours { position: relative; }
.lane, .lane-name { height: 26px; line-height: 26px; }
.lane { border-bottom: 1px solid var(--border); }
.lane.open-air { background: var(--ground); }

.bar { position: absolute; z-index: 1; inset-block: 3px 2px; container-type: inline-size; color: var(--background); font-weight: 600; line-height: 20px; text-align: center; }
.stay { background: var(--stage); }
.reset { background: var(--hatching); outline: 1px solid var(--muted-foreground); outline-offset: -1px; }
.wait, .spoiled .stay { background: var(--trouble); }

.stay, .wait { box-shadow: -1px 0 var(--card); }

@container (max-width: 3.5rem) {
  .bar span { display: none; }
}

.move { position: absolute; margin-left: -1px; border-left: 2px solid var(--muted-foreground); }
.playhead { position: absolute; z-index: 1; inset-block: -4px 1.2rem; margin-left: -1px; border-left: 2px solid var(--foreground); }
.hours { height: 1.4rem; color: var(--muted-foreground); }
.hours span { position: absolute; top: 0.25rem; translate: -50%; }
