@import "stet/look";

@palette { color: #1d3f9e; gray: warm }

/* What's printed on the form is in --ink, and what's filled in is in --pen. */
:root {
  --paper: #fbf7ea;
  --ink: #1f3a34;
  --faint-ink: #566b63;
  --pen: #1d3f9e;
  --red: #bf2a26;
  --tint: #e9eedb;
  --thin-rule: 1px solid #a9bcae;
  --thick-rule: 2px solid var(--ink);
  --font-sans: "Helvetica Neue", Helvetica, Arial, "Liberation Sans", sans-serif;
  --font-heading: "Arial Narrow", "Liberation Sans Narrow", "Avenir Next Condensed", sans-serif-condensed, sans-serif;
  --font-typed: "Courier Prime", "Courier New", "Liberation Mono", monospace;
  --radius: 2px;
}

html { background: #26332f radial-gradient(120rem 60rem at 50% 0, #42554e, transparent) no-repeat }
body { background: none }

[data-method="count"] { --method: #6a4a9e }
[data-method="weigh"] { --method: #a35a00 }
[data-method="trust"] { --method: #1d7458 }

.paper {
  display: grid;
  grid-template-columns: minmax(0, 1fr);
  gap: 1rem;
  padding: 1.5rem 2.25rem 2rem;
  background: var(--paper);
  box-shadow: 0 2px 0 #e3dcc4, 0 4px 0 #f1d9d2, 0 6px 10px #0006;
}

h1, h2, h3, .printed {
  margin: 0;
  font-family: var(--font-heading);
  font-weight: 700;
  letter-spacing: 0.05em;
  text-transform: uppercase;
}

h2 { font-size: 1.25rem }
h3 { font-size: 1rem }
p { margin: 0 }

.heading {
  display: flex;
  flex-wrap: wrap;
  align-items: center;
  justify-content: space-between;
  gap: 0.25rem 1rem;
  margin-bottom: -0.5rem;
}

small, .note {
  color: var(--faint-ink);
  font-size: 0.8125rem;
  font-weight: 400;
  line-height: 1.35;
}

.typed {
  color: var(--pen);
  font-family: var(--font-typed);
  font-weight: 700;
}

input.typed {
  width: 100%;
  min-width: 0;
  height: auto;
  min-height: 0;
  padding: 0.1rem 0;
  border: 0;
  border-bottom: 1px dotted var(--faint-ink);
  border-radius: 0;
  background: none;
  box-shadow: none;
  font-size: inherit;
}

input.typed:hover { background: #fff3b866 }
input.typed:focus { outline: 0; background: #fff3b8; box-shadow: 0 2px 0 var(--pen) }

button.small {
  border: 1px solid var(--ink);
  background: none;
  box-shadow: none;
  color: var(--ink);
  font: 700 0.8125rem var(--font-heading);
  letter-spacing: 0.05em;
  text-transform: uppercase;
  white-space: nowrap;
}

button.small:hover:enabled { background: var(--tint) }

@media screen and (max-width: 64rem) {
  .paper { padding-inline: 1rem }
}

@media screen and (max-width: 50rem) {
  .paper { padding: 1.25rem 0.75rem }
}

/* A stamp that lands just as printing begins would otherwise be caught while it's still invisible. */
@media print, (prefers-reduced-motion: reduce) {
  * { animation: none !important; transition: none !important }
}

@page { margin: 12mm }

@media print {
  :root { --paper: white; print-color-adjust: exact }
  html { background: none }
  .paper { padding: 0; box-shadow: none }
  .screen-only { display: none !important }
}
