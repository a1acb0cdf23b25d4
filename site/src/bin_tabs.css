.index {
  display: flex;
  align-items: end;
  justify-content: space-between;
  gap: 0.25rem 1rem;
  margin-block: -0.25rem -1rem;
}

/* The tabs keep to one row, which scrolls, so that they never push the sheet down. */
.tabs {
  display: flex;
  gap: 3px;
  min-width: 0;
  margin: 0;
  padding: 0;
  overflow: auto hidden;
  border: 0;
  box-shadow: none;
  scrollbar-width: thin;
}

.tabs span { display: block; overflow: hidden; text-overflow: ellipsis; scroll-margin-inline: 3rem }

.tabs :global([role="tab"]) {
  display: block;
  flex: none;
  max-width: 13rem;
  height: 2rem;
  min-height: 0;
  margin: 0;
  padding: 0 0.75rem;
  border: var(--thin-rule);
  border-bottom: 0;
  border-radius: 6px 6px 0 0;
  background: var(--tint);
  box-shadow: none;
  color: var(--ink);
  font: 700 0.9375rem var(--font-heading);
  white-space: nowrap;
}

.tabs :global([aria-selected="true"]) {
  border-color: var(--ink);
  outline-color: var(--paper);
  outline-offset: -4px;
  background: var(--ink);
  color: var(--paper);
}

.buttons { display: flex; gap: 0.5rem; margin-bottom: 0.35rem }

@media screen and (max-width: 50rem) {
  .index { flex-direction: column-reverse; align-items: stretch }
}
