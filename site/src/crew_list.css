.updating { margin-right: auto }

.jobs { margin: 0.25rem 0 0; padding: 0; border: var(--thick-rule); border-radius: 0; background: none }

.jobs :global(tr) { --row-background: var(--paper) }

.jobs :global(:is(th, td)) {
  padding-inline: 0.75rem;
  color: var(--ink);
  white-space: normal;
}

.jobs :global(thead th) {
  background: var(--tint);
  font: 700 0.9375rem var(--font-heading);
}

.jobs :global(thead th:first-child) { width: 8rem }
.jobs :global(thead th:last-child) { width: 9rem }

.item, .location { font-size: 1rem; overflow-wrap: anywhere }
.item { text-align: start; text-decoration: underline dotted 1px; text-underline-offset: 0.25em; white-space: normal }
.method { color: var(--method, inherit); font-size: 0.9375rem }
.stock { display: block }
.to-fit { display: block; color: var(--red); font-weight: 700 }

/* The crew writes its count here, on paper. */
.blank { display: block; width: 7rem; height: 1.5rem; border-bottom: 1px dotted var(--ink) }

@media screen and (max-width: 40rem) {
  .jobs { border-inline: 0 }
  .jobs :global(tbody tr) { display: grid; grid-template-columns: 1fr; padding-inline: 0 }
  .jobs :global(:is(th, td)) { padding-inline: 0 }
}

@media print {
  .crew { break-before: page }
  .item { text-decoration: none }

  /* This is for a browser that prints without warning the page. */
  .outdated > :global(:not(header)) { display: none }
}
