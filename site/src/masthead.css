header {
  display: grid;
  grid-column: 1 / -1;
  grid-template-columns: 1fr auto 1fr;
  align-items: center;
  gap: 0.5rem;
  padding: 0.5rem 1.25rem;

  /* A woven band. */
  border-bottom: 6px solid;
  border-image: repeating-linear-gradient(
      120deg, #c92f4a 0 14px, var(--gold) 0 21px, #128c8c 0 35px, #fff0cf 0 42px
    ) 6;
}

h1 { margin: 0; color: var(--primary-text); font-size: 1.35rem; font-weight: 700 }
hgroup { display: block; text-align: center }
hgroup p { margin: 0; font-size: 0.7rem; letter-spacing: 0.08em; text-transform: uppercase }
h2 { margin: 0; font: 700 1.3rem / 1.15 var(--font-heading) }
.made h2 { overflow-wrap: anywhere; white-space: pre-wrap }
.tools { display: flex; justify-content: end; gap: 0.25rem }

@media (max-width: 640px) {
  header { grid-template-columns: 1fr auto; gap: 0; padding: 0.3rem 0.75rem }
  h1 { font-size: 0.9rem }
  h2 { font-size: 1.05rem }
  hgroup { grid-row: 2; text-align: start }
  hgroup p { display: none }
  .tools { grid-area: 1 / 2 / 3; gap: 0 }

  /* The caption takes the place of the game's name, and a long title takes two short lines.
     Any more would leave the knots too small. */
  .made h1 { position: absolute; clip-path: inset(50%) }
  .made hgroup { grid-area: 1 / 1 / 3 }
  .made hgroup p { display: block; color: var(--primary-text); line-height: 1.1 }

  .made h2 {
    display: -webkit-box;
    overflow: hidden;
    font-size: 0.85rem;
    line-height: 1.1;
    -webkit-box-orient: vertical;
    -webkit-line-clamp: 2;
  }
}
