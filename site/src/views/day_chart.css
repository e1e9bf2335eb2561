figure { flex: 1 0 100%; min-width: 0; margin: 1.4rem 0 0 }
figcaption { margin-top: 0.3rem; color: var(--muted-foreground); font-size: 0.82rem }

.bars { position: relative; display: flex; align-items: end; height: 3.5rem; border-bottom: 1px solid var(--line); container-type: inline-size }
.bars:has(:focus-visible) { outline: 2px solid var(--ring); outline-offset: 4px; border-radius: 4px }

.bar {
  position: relative;
  flex: 1;
  margin-inline: 0.15cqw;
  border-radius: 3px 3px 0 0;
  background: var(--wood-edge);
}
.chosen { background: var(--primary) }
.bar b { position: absolute; bottom: 100%; left: 50%; translate: -50%; color: var(--primary-text); white-space: nowrap }

/* The thumb is as wide as a bar, so that each stop of the slider is over its own. */
input { position: absolute; inset: 0; width: 100%; height: 100%; margin: 0; padding: 0; opacity: 0; appearance: none; cursor: ew-resize; touch-action: pan-y pinch-zoom }
input::-webkit-slider-thumb { appearance: none; width: calc(100cqw / 48); height: 3.5rem }
input::-moz-range-thumb { width: calc(100cqw / 48); border: 0 }

.ticks { display: flex; color: var(--muted-foreground); font-size: clamp(0.6rem, 2vw, 0.75rem) }
.ticks span { flex: 1; min-width: 0; display: flex; justify-content: center; white-space: nowrap }
