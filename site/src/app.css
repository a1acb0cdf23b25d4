.board {
  position: relative;
  display: grid;
  grid-template-columns: minmax(0, 1fr);
  gap: 1.5rem;
  max-width: 74rem;
  margin: 1.75rem auto 3rem;
  padding: 1.4rem 1.25rem 1.75rem;
  border-radius: 1rem;
  background: repeating-linear-gradient(93deg, #0000 0 5px, #00000008 5px 7px), #8f6a43;
  box-shadow: inset 0 1px 0 #fff4, 0 1.5rem 3rem #0007;
  color: var(--ink);
}

.clip {
  position: absolute;
  top: -0.9rem;
  left: calc(50% - 7rem);
  width: 14rem;
  height: 2.9rem;
  border-radius: 0.9rem 0.9rem 0.3rem 0.3rem;
  background:
    radial-gradient(circle at 1.5rem 50%, #f4f5f4 2px, #5d6562 5px, #0000 6px),
    radial-gradient(circle at 12.5rem 50%, #f4f5f4 2px, #5d6562 5px, #0000 6px),
    linear-gradient(#eef0ef, #a9b0ad 55%, #d5d9d7 80%, #7d8582);
  box-shadow: 0 3px 5px #0007;
}

.paper:focus { outline: 0 }

.open-sheet { display: grid; grid-template-columns: minmax(0, 1fr); gap: 0.75rem; margin: 0; padding: 0 }

.masthead {
  display: flex;
  align-items: center;
  justify-content: space-between;
  gap: 1rem;
}

h1 { font-size: clamp(1.5rem, 5vw, 2.25rem); line-height: 1.1 }

.tools { display: flex; flex: none; align-items: center; gap: 0.5rem; width: 21rem; margin-left: auto }

.form-number { flex: none; font-size: 0.8125rem; line-height: 1.25; text-align: right }
.form-number b { display: block; color: var(--red); font-size: 1.25rem }

.unreadable { padding: 0.5rem 0.75rem; background: var(--red); color: white }

@media screen and (max-width: 64rem) {
  .tools { width: 18rem }
  .form-number { display: none }
}

@media screen and (max-width: 50rem) {
  .board { margin-bottom: 0; padding-inline: 0.35rem }
  .masthead { flex-wrap: wrap; row-gap: 0.5rem }
  .tools { width: 100% }
}

/* It's shrunk so that the count sheet and its assumptions share a page. */
@media print {
  .board { margin: 0; padding: 2px; background: none; box-shadow: none; zoom: 0.68 }
  .clip { display: none }
}
