.boxes {
  display: grid;
  grid-template-columns: 28% 1.15fr 1.1fr 1fr 0.85fr;
  border: var(--thick-rule);
}

label {
  display: block;
  min-width: 0;
  padding: 0.4rem 0.75rem 0.55rem;
  font-size: clamp(1.05rem, 1.8vw, 1.35rem);
}

label + label { border-left: var(--thin-rule) }

.printed { display: block; font-size: 0.8125rem }

/* A field cuts a long name off, so paper gets it as text that wraps. */
.full-name { display: block; line-height: 1.2; overflow-wrap: anywhere }

@media screen {
  .full-name { display: none }
}

@media screen and (max-width: 64rem) {
  .boxes { grid-template-columns: 1.2fr 1.15fr 1.15fr 1fr 0.85fr }
}

@media screen and (max-width: 50rem) {
  .boxes { grid-template-columns: 1fr 1fr }
  label:first-child { grid-column: 1 / -1 }
  label + label { border-top: var(--thin-rule) }
  label:nth-child(even) { border-left: 0 }
}
