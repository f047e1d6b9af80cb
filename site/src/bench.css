/* This keeps one size, so that the field doesn't jump under the pointer as a llama is chosen. */
.details { display: grid; flex: 0 1 21rem; align-items: center; min-height: 3.3rem }
.help { margin: 0; color: var(--muted-foreground); font-size: 0.9rem; line-height: 1.25 }
.settings { display: flex; align-items: end; gap: 0.4rem }
strong { flex: 1; text-align: end; padding-bottom: 0.3rem; font: 700 1.1rem var(--font-heading) }
label { gap: 0; font-size: 0.75rem; white-space: nowrap }
select { width: 4.1rem; min-height: 2.1rem; height: 2.1rem; padding-block: 0 }

.controls { display: flex; gap: 0.5rem }
.controls > * { min-height: 2.6rem; white-space: nowrap }

@media (max-width: 640px), (max-height: 480px) {
  .details, .controls { flex: 1 1 100% }
  strong { text-align: start }
  .controls { gap: 0.3rem }
  .controls > * { flex: 1 1 auto }
  .controls button { flex: 1 1 auto; gap: 0.2rem; padding-inline: 0.35rem; font-size: 0.875rem }
}

@media (max-height: 480px) and (min-width: 560px) {
  .settings { flex-wrap: wrap }
  strong { flex-basis: 100% }
}
