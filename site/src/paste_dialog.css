.slip { width: min(48rem, 100vw - 1.5rem); max-width: none; background: var(--paper); color: var(--ink) }

p { margin-block: 0.25rem 0.75rem }

textarea { width: 100%; height: 14rem; field-sizing: fixed; tab-size: 12; white-space: pre }

.refusal { color: var(--red); overflow-wrap: anywhere }
ul { max-height: 9rem; margin: 0.25rem 0 0; overflow-y: auto }

footer { display: flex; flex-wrap: wrap; gap: 0.5rem }
