.groups {
  display: grid;
  grid-template-columns: repeat(3, minmax(0, 1fr));
  border: var(--thick-rule);
}

.group { display: flex; flex-direction: column }
.group + .group { border-left: var(--thin-rule) }

h3 { padding: 0.5rem 0.75rem; border-bottom: var(--thick-rule); color: var(--method) }

label {
  display: grid;
  grid-template-columns: 1fr minmax(5.75rem, max-content);
  align-content: center;
  align-items: center;
  gap: 0.5rem;
  min-height: 2.25rem;
  padding: 0 0.75rem;
  border-bottom: var(--thin-rule);
  font-size: 0.875rem;
  font-weight: 400;
  line-height: 1.15;
}

label > :global(*) { grid-area: auto }
label :global(input.typed) { font-size: 1.0625rem; text-align: right }
label :global(small) { flex: 0 0 1.5rem }

/* A short column is ruled down to its foot, as on a printed form. */
.group::after {
  content: "";
  flex: 1;
  background: repeating-linear-gradient(#0000 0 calc(2.25rem - 1px), #d3dccd 0 2.25rem);
}

.workings {
  display: grid;
  order: 1;
  align-content: start;
  min-height: 5.25rem;
  padding: 0.4rem 0.75rem;
  background: var(--tint);
  font-size: 0.8125rem;
}

b { color: var(--ink); white-space: nowrap }

@media screen and (max-width: 50rem) {
  .groups { display: block }
  .group + .group { border-top: var(--thick-rule); border-left: 0 }
  .workings { min-height: 0 }
}
