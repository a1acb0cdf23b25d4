/* Its height is fixed, so that the ruler doesn't move under the pointer when the buttons appear. */
.trial { display: flex; flex: 1 0 18rem; align-items: center; justify-content: end; gap: 0.5rem; height: 2rem }

.ruler {
  position: relative;
  margin: 0 1.5rem 2.25rem;
  padding-top: 3.25rem;
}

.wood { position: relative; height: 4.5rem }

/* The wood runs on past both ends of its scale. */
.wood::before {
  content: "";
  position: absolute;
  inset: 0 -1.5rem;
  border: 1px solid #a8833f;
  border-radius: 4px;
  background:
    repeating-linear-gradient(179.4deg, #0000 0 4px, #8a5a1412 4px 5px, #0000 5px 11px),
    linear-gradient(#f5dfa6, #e8c87e);
  box-shadow: inset 0 -3px 0 #00000018, 0 3px 5px #0004;
}

.tick { position: absolute; top: 0; height: 0.6rem; border-left: 1px solid #3b2c10 }
.tick.numbered { height: 1.05rem }

.tick span {
  position: absolute;
  top: 1rem;
  color: #3b2c10;
  font: 700 0.875rem/1.3 var(--font-heading);
  white-space: nowrap;
  translate: -50%;
}

.band {
  position: absolute;
  top: 2.4rem;
  display: grid;
  height: 1.6rem;
  overflow: hidden;
  container-type: inline-size;
}

.stripe { background: var(--method) }

.band span {
  position: absolute;
  inset: 0 0.25rem;
  overflow: hidden;
  color: white;
  font-size: clamp(0.6875rem, 12cqw, 0.875rem);
  line-height: 1.6rem;
  text-align: center;
  text-overflow: ellipsis;
  white-space: nowrap;
}

@container (max-width: 2.8rem) {
  .band span { opacity: 0 }
}

/* A flag flies over the band that it begins, and slides back only if the sheet has no room. */
.mark {
  position: absolute;
  z-index: 1;
  inset: 1.6rem -1.5rem 3.5rem auto;
  display: flex;
  align-items: start;
  justify-content: flex-end;
  margin-left: -1px;
  border-left: 2px solid var(--red);
  pointer-events: none;
}

/* The line skips the ruler's numbers, so that it never strikes one out. */
.mark::after {
  content: "";
  position: absolute;
  inset: calc(100% + 1.15rem) 100% -3.25rem -2px;
  background: var(--red);
  box-shadow: 0 0 0 2px #edd28f;
}

.mark.tall { top: 0 }

.mark span {
  margin-right: auto;
  padding: 0 0.45rem;
  background: var(--red);
  color: white;
  font: 700 0.875rem/1.35rem var(--font-heading);
  letter-spacing: 0.02em;
  white-space: nowrap;
}

.no-marks { position: absolute; top: 1.6rem; width: 100%; text-align: center }

/* The slider can't be seen. It overhangs by half its thumb, so that it lines up with the scale. */
.slider {
  position: absolute;
  z-index: 3;
  top: 0;
  left: -20px;
  width: calc(100% + 40px);
  max-width: none;
  height: 6.5rem;
  margin: 0;
  appearance: none;
  opacity: 0;
  cursor: ew-resize;
  touch-action: pan-y;
}

.slider::-webkit-slider-thumb { width: 40px; height: 6.5rem; appearance: none }
.slider::-moz-range-thumb { width: 40px; height: 6.5rem; border: 0 }

.cursor {
  position: absolute;
  z-index: 2;
  inset-block: -0.25rem;
  width: 1.5rem;
  margin-left: -0.75rem;
  border: solid var(--pen);
  border-width: 4px 1px;
  border-radius: 3px;
  background: linear-gradient(var(--pen) 0 0) center / 2px 100% no-repeat, #ffffff38;
}

.cursor span {
  position: absolute;
  top: calc(100% + 0.5rem);
  left: 50%;
  font-size: 0.9375rem;
  white-space: nowrap;
  translate: -50%;
  transition: translate 0.15s;
}

.cursor .near-start { translate: -15% }
.cursor .near-end { translate: -85% }

.slider:focus-visible + .cursor { outline: 2px solid var(--pen); outline-offset: 2px }

@media screen and (max-width: 50rem) {
  .trial { justify-content: start }
  .cursor { width: 0.75rem; margin-left: -0.375rem }
  .tick span, .mark span { font-size: 0.75rem }
}
