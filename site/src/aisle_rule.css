section {
  display: grid;
  grid-template-columns: 28% minmax(0, 1fr);
  border: var(--thick-rule);
}

header { padding: 0.45rem 0.75rem; border-right: var(--thin-rule); background: var(--tint) }
h2 { font-size: 1.0625rem; line-height: 1.5 }

ul { display: grid; margin: 0; padding: 0; list-style: none }

li {
  display: grid;
  grid-template-columns: repeat(3, 1fr);
  align-items: center;
  gap: 0 1.5rem;
  margin: 0;
  padding: 0.4rem 0.75rem;
}

li + li { border-top: var(--thin-rule) }
li[aria-current="true"] { background: #fff3b8 }

button { font-size: 1rem; text-decoration: underline dotted 1px; text-underline-offset: 0.25em }

.way { color: var(--method, inherit); font-size: 1rem }
.way:last-child { grid-column: span 2 }
.unused { color: var(--faint-ink) }
.unused .way { text-decoration: line-through 1px }

@media screen and (max-width: 50rem) {
  section { display: block }
  header { border-right: 0; border-bottom: var(--thin-rule) }
  li { display: flex; flex-direction: column; align-items: start }
}
