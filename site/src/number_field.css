.entry {
  position: relative;
  display: flex;
  align-items: baseline;
  flex-wrap: wrap;
  gap: 0 0.25rem;
}

/* A field is never narrower than its number. Where there's no room, its unit goes below it. */
.entry input { flex: 1 0 auto; width: calc(var(--characters) * 1ch + 2px) }

small { white-space: nowrap }

/* It comes late, since "0.0" is on the way to "0.04" and deserves no scolding. */
.problem {
  position: absolute;
  z-index: 5;
  top: calc(100% + 0.25rem);
  right: 0;
  width: max(100%, 9rem);
  padding: 0.4rem 0.5rem;
  background: var(--red);
  color: white;
  font: 0.8125rem/1.3 var(--font-sans);
  pointer-events: none;
  animation: appear 0.15s 0.6s backwards;
}

@keyframes appear {
  from { opacity: 0 }
}
