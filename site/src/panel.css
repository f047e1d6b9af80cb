.panel {
  display: flex;
  flex-wrap: wrap;
  align-items: center;
  justify-content: space-between;
  gap: 0.5rem 1.5rem;
  padding: 0.75rem 1.25rem;
}

/* On a short phone the workshop scrolls, and its tools stay in sight. */
.pinned { position: sticky; bottom: 0; background: var(--paper) }

p { margin: 0 }

/* The message keeps one height, so that the corral doesn't jump under the pointer as it changes. */
.message { display: grid; flex: 1 1 30rem; align-items: center; min-height: 3.5rem }
.speech { display: flex; align-items: center; gap: 0.75rem }
.speech svg { flex: none; width: 3rem }
.remark { max-width: 40rem; font: 1.15rem / 1.3 var(--font-heading) }

.tally { text-align: end; color: var(--muted-foreground); font-variant-numeric: tabular-nums }
.moves strong { color: var(--foreground); font: 700 1.4rem var(--font-heading) }
.ledger { min-width: 17.5rem; font-size: 0.8rem }

@media (max-width: 1200px) {
  .panel { row-gap: 0.25rem; padding-top: 0.4rem }
  .message { flex-basis: 100% }
  .tally { text-align: start }
}

@media (max-width: 640px), (max-height: 480px) {
  .panel { gap: 0.35rem; padding: 0.35rem 0.75rem 0.6rem }
  .speech svg { width: 2.2rem }
  .remark { font-size: 0.9rem; line-height: 1.25 }
  .tally { flex: 1 1 100%; text-align: center; line-height: 1.25 }
  .moves strong { font-size: 1.05rem }
  .ledger { min-width: 0; font-size: 0.75rem }
}

/* Beside the field the panel may be taller than the window, and pinning its foot would push its
   head over the masthead. */
@media (max-height: 480px) and (min-width: 560px) {
  .pinned { position: static }
}
