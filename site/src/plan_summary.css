.totals { display: flex; flex-wrap: wrap; border: var(--thick-rule); container-type: inline-size }

.box {
  display: block;
  flex: 1 1 auto;
  min-width: 8.5rem;
  padding: 0.4rem 0.75rem;
  border-right: var(--thin-rule);
  border-bottom: var(--thin-rule);
}

.printed { display: block; color: var(--ink); font-size: 0.8125rem }

label { font-size: 1.35rem }

/* A total shrinks if it's too long for a row of its own. Each typed character is 0.6em wide. */
.total { display: block; font-size: min(1.35rem, 1.64 * (100cqw - 1.6rem) / var(--characters)) }

.fit { display: flex; flex-wrap: wrap; align-items: baseline; gap: 0.25rem 1rem }
.fit:not(:has(*)) { margin-top: -1rem }

.margin { font-size: 1.0625rem }
.short { padding: 0.2rem 0.75rem; border: 6px double; color: var(--red); font-size: 1.5rem }
