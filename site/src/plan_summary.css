/* The gaps show the background, which rules a line between the boxes however they wrap. */
.totals { display: flex; flex-wrap: wrap; gap: 1px; margin: 0; border: var(--thick-rule); background: #a9bcae }

.box { display: block; flex: 1 1 auto; min-width: 8.5rem; padding: 0.4rem 0.75rem; background: var(--paper) }

.printed { display: block; color: var(--ink); font-size: 0.8125rem }

dd { margin: 0; overflow-wrap: anywhere }
.total { font-size: 1.35rem }
