table {
  width: 100%;
  margin: 0;
  border: var(--thick-rule);
  border-collapse: collapse;
  table-layout: fixed;
  font-size: 1rem;
}

th, td {
  padding: 0.45rem 0.75rem;
  border: var(--thin-rule);
  color: inherit;
  font-size: inherit;
  overflow-wrap: anywhere;
  white-space: normal;
}

small { display: block }

.corner { width: 28% }
.corner, th[scope="row"] { background: var(--tint) }

thead :is(th, td) { border-bottom: var(--thick-rule); vertical-align: top }
thead :is(h2, .printed) { font-size: 1.0625rem; line-height: 1.5 }
thead .printed { display: block; color: var(--method) }

tbody td { vertical-align: bottom }
tfoot :is(th, td) { border-top: 4px double var(--ink); vertical-align: top }

.weight {
  display: flex;
  flex-wrap: wrap;
  justify-content: space-between;
  align-items: baseline;
  gap: 0;
  font-size: inherit;
}

.weight b { font-size: 1.25rem; line-height: 1 }

/* The slider is a printed scale, with a tick under each place where its thumb can stop. */
.slider {
  grid-column: 1 / -1;
  width: 100%;
  height: 1.5rem;
  margin: 0;
  appearance: none;
  background:
    linear-gradient(var(--ink) 0 0) center / calc(100% - 18px) 1px no-repeat,
    repeating-linear-gradient(90deg, var(--ink) 0 1px, #0000 1px calc(10% - 0.1px)) center / calc(100% - 17px) 9px no-repeat;
  cursor: pointer;
}

.slider::-webkit-slider-thumb {
  width: 18px;
  height: 18px;
  border: 5px solid var(--pen);
  border-radius: 50%;
  appearance: none;
  background: var(--paper);
  box-shadow: none;
}

.slider::-moz-range-thumb {
  width: 8px;
  height: 8px;
  border: 5px solid var(--pen);
  border-radius: 50%;
  background: var(--paper);
}

.line {
  display: flex;
  flex-wrap: wrap;
  align-items: end;
  gap: 0 0.5rem;
  container-type: inline-size;
}

.working { font-size: 0.9375rem; line-height: 1.3 }
.long-figure { display: inline-block }
.times { color: var(--pen); white-space: nowrap }

/* A long figure shrinks to fit its column. Each typed character is 0.6em wide. */
.part, .score, .gap { font-size: min(var(--size), 164cqw / var(--longest-figure)); white-space: nowrap }
.part, .score { margin-left: auto }
.gap { --size: 1em }
.part { --size: 1.125rem; line-height: 1.25rem }
.score { --size: 1.625rem; line-height: 1.9rem }

.reminder { display: none; color: var(--method); font-size: 0.8125rem; text-align: right }
.exchange { margin-top: 0.4rem; font-style: italic }

.ignored td { background: repeating-linear-gradient(135deg, #0000 0 7px, #1f3a341c 7px 8px) }

.bar {
  height: 4px;
  margin: 0.2rem 0 0 auto;
  background: var(--method);
  transition: width 0.2s;
}

.outcome {
  display: grid;
  place-items: center;
  min-height: 3.9rem;
  text-align: center;
  container-type: inline-size;
}

.stamp {
  padding: 0.3rem 0.6rem;
  border: 6px double;
  border-radius: 0.5rem;
  color: var(--red);
  font-size: 1.375rem;
  line-height: 1.1;
  overflow-wrap: normal;
  mask-image: url(/worn-ink.svg);
  rotate: -4deg;
  translate: 0 0.3rem;
  animation: stamp 0.18s cubic-bezier(0.6, 0, 1, 0.6);
}

.stamp.tie { padding-inline: 1em 0.7em; letter-spacing: 0.3em; rotate: 5deg }

.instead {
  margin-top: -0.75rem;
  padding: 0.3rem 0.75rem;
  border: var(--thick-rule);
  border-top: 0;
  background: #fff3b8;
  text-align: center;
}

.instead b { color: var(--method, inherit) }

@keyframes stamp {
  from { opacity: 0; scale: 1.7 }
}

/* On a phone, each row's heading goes above its three cells. */
@media screen and (max-width: 50rem) {
  table, thead, tbody, tfoot { display: block }
  tr { display: grid; grid-template-columns: repeat(3, minmax(0, 1fr)) }
  th, td { height: auto; padding-inline: 0.4rem; border-width: 0 1px 1px 0 }
  .corner, th[scope="row"] { grid-column: 1 / -1; width: auto }
  thead .printed { margin-bottom: 0.25rem; font-size: 0.875rem; letter-spacing: 0; line-height: 1.15 }
  tfoot td { border-top: 0 }
  tbody td { display: grid; grid-template-rows: 1fr auto }
  .line { display: grid; align-content: space-between; gap: 0.2rem; text-align: right }
  .working { font-size: 0.8125rem }
  .reminder { display: block }
  .outcome { min-height: 4.5rem }
  .part { --size: 1rem }
  .score { --size: 1.125rem }
  .stamp { padding-inline: 0.3rem; font-size: 0.9375rem }
}
