.map { width: min(54rem, 100vw - 1rem); max-width: none }
header, footer { display: flex; align-items: center; gap: 1rem }
footer { flex-wrap: wrap; gap: 0.5rem }
footer p { flex-basis: 16rem }
h2 { margin: 0 }
p { flex: 1; margin: 0; color: var(--muted-foreground) }
.total { text-align: end }

ol {
  display: grid;
  grid-template-columns: repeat(auto-fill, minmax(min(11rem, 45%), 1fr));
  gap: 0.6rem;
  margin: 1rem 0;
  padding: 0;
  list-style: none;
}

li { display: grid; margin: 0 }

.stop {
  display: grid;
  grid-template-columns: minmax(0, 1fr) auto;
  align-items: end;
  gap: 0.4rem 0;
  padding: 0.6rem 0.7rem;
  border: 2px solid transparent;
  border-radius: var(--radius);
  background: color-mix(in srgb, var(--earth) 40%, transparent);
  color: inherit;
  text-decoration: none;
}

.stop:hover { background: color-mix(in srgb, var(--earth) 75%, transparent) }
.stop[aria-current] { border-color: var(--primary-text) }
.name { grid-column: 1 / -1; align-self: start; font-weight: 600 }
