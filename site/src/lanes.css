.chart {
  --lane: 3.5rem;
  --bar: 1.5rem;
  --axis: 1.75rem;
  display: grid;
  grid-template-columns: fit-content(min(9rem, 25%)) minmax(0, 1fr);
  border: 1px solid var(--border);
  border-radius: var(--radius);
  background: var(--card);
}

.names { margin: 0; padding: var(--axis) 0 0; list-style: none; border-right: 1px solid var(--border) }
.names li { display: flex; align-items: center; height: var(--lane); padding-inline: 0.75rem; font-weight: 600 }
.names span { overflow: hidden; max-height: 2.5em; line-height: 1.25; text-overflow: ellipsis }
.names li, .lane { border-top: 1px solid var(--border) }

.plot { position: relative; margin-top: var(--axis); overflow-x: clip }
.lane { position: relative; height: var(--lane) }

.tick { position: absolute; inset-block: calc(-1 * var(--axis)) 0; margin-left: -1px; border-left: 1px solid var(--border) }
.tick span, .future span { padding-inline: 0.375rem; font-size: 0.75rem; line-height: var(--axis); white-space: nowrap }
.tick span { color: var(--muted-foreground); font-variant-numeric: tabular-nums }

.future {
  position: absolute;
  inset-block: 0;
  right: 0;
  border-left: 2px solid var(--primary);
  background: color-mix(in oklab, var(--muted) 70%, transparent);
  color: var(--primary-text);
  font-weight: 600;
}

.bar {
  position: absolute;
  top: calc((var(--lane) - var(--bar)) / 2);
  z-index: 2;
  container-type: inline-size;
  min-width: 2px;
  height: var(--bar);
  min-height: 0;
  padding: 0;
  overflow: hidden;
  border-radius: 3px;
  background: var(--kind);
  color: var(--kind-ink);
  font-size: 0.75rem;
  font-weight: 600;
  line-height: var(--bar);
  text-align: center;
  cursor: pointer;
}

.bar:hover, .bar[aria-pressed=true] { outline: 2px solid var(--foreground); outline-offset: 1px }
.bar.faded { opacity: 0.25 }
.bar span { position: relative; padding-inline: 2px; border-radius: 2px; background: var(--kind) }
.bar .unexplained { position: absolute; inset-block: 0 }
.unexplained { background: repeating-linear-gradient(135deg, var(--card) 0 2px, transparent 2px 5px) }

@container (width < 1.4rem) {
  .bar span { display: none }
}

/* An arrow's box runs from the middle of one lane to the middle of another, less half of each bar.
   Its tint shows which minutes it's for. */
.arrow {
  position: absolute;
  z-index: 1;
  margin-block: calc(var(--bar) / 2);
  background: color-mix(in oklab, #d92d20 7%, transparent);
  color: light-dark(#8f1d14, #ff9c92);
  pointer-events: none;
}

.arrow.upstream { scale: 1 -1 }
.arrow::before, .arrow::after { content: ""; position: absolute; left: 50%; translate: -50% 0 }
.arrow::before { inset-block: 0 4px; border-left: 1px solid }
.arrow::after { bottom: 0; border: 4px solid transparent; border-top: 7px solid; border-bottom: 0 }

/* A gap's arrow is upside down too, and turns in the middle of its fault's lane, over any bar there. */
.arrow.gap { z-index: 3; margin-top: 0; border: dashed; border-width: 0 1px 1px 0; background: none }
.arrow.gap::before { display: none }
.arrow.gap::after { left: 0; translate: 0 50%; border: 4px solid transparent; border-right: 7px solid; border-left: 0 }

.legend { display: flex; flex-wrap: wrap; gap: 0.25rem 1rem; margin: 0; padding: 0; list-style: none }
.legend li { display: flex; align-items: center; gap: 0.375rem; color: var(--muted-foreground); font-size: 0.8125rem }
.swatch { width: 1.125rem; height: 0.75rem; border-radius: 2px; background-color: var(--kind, var(--muted-foreground)) }

.chart, .swatch { print-color-adjust: exact }

@media (width < 52rem) {
  .tick:not(:nth-child(2n + 1)) span { display: none }
  .names li { padding-inline: 0.5rem; font-size: 0.8125rem }
}
