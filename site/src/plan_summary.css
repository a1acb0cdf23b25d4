.totals { display: flex; flex-wrap: wrap; border: var(--thick-rule) }

.box {
  display: block;
  flex: 1 1 auto;
  min-width: 8.5rem;
  padding: 0.4rem 0.75rem;
  border-right: var(--thin-rule);
  border-bottom: var(--thin-rule);
}

.printed { display: block; color: var(--ink); font-size: 0.8125rem }

label, .total { font-size: 1.35rem }
.total { display: block; overflow-wrap: anywhere }

.fit { display: flex; flex-wrap: wrap; align-items: baseline; gap: 0.25rem 1rem }
.fit:not(:has(*)) { margin-top: -1rem }

.margin { font-size: 1.0625rem }
.short { padding: 0.2rem 0.75rem; border: 6px double; color: var(--red); font-size: 1.5rem }
