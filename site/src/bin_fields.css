.boxes {
  display: grid;
  grid-template-columns: 12% 24% 1.15fr 1.1fr 1.05fr 0.9fr;
  border: var(--thick-rule);
}

label {
  display: block;
  min-width: 0;
  padding: 0.4rem 0.75rem 0.55rem;
  font-size: clamp(1.05rem, 1.8vw, 1.35rem);
}

label + label { border-left: var(--thin-rule) }

.printed { display: block; font-size: 0.8125rem }

/* A field cuts a long name off, so paper gets it as text that wraps. */
.full-name, .full-location { display: block; line-height: 1.2; overflow-wrap: anywhere }

@media screen {
  .full-name, .full-location { display: none }
}

/* Once the board is at its full width, the Item box holds 30 characters. Smaller type keeps the boxes
   to one row, since a second would push the stamp off a laptop's screen. */
@media screen and (min-width: 75rem) {
  .boxes { grid-template-columns: 12% 33.5% 1.2fr 1.1fr 1.05fr 0.85fr }
  label { font-size: 1.125rem }
}

@media screen and (max-width: 64rem) {
  .boxes { grid-template-columns: 0.8fr 1.15fr 1.1fr 1.05fr 1.05fr 0.9fr }
  label { padding-inline: 0.5rem }
}

@media screen and (max-width: 50rem) {
  .boxes { grid-template-columns: 1fr 1fr }
  label:nth-child(-n + 2) { grid-column: 1 / -1; border-left: 0 }
  label + label { border-top: var(--thin-rule) }
  label:nth-child(odd) { border-left: 0 }
}
