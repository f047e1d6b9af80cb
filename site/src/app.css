.game { display: grid; grid-template: auto minmax(19rem, 1fr) auto / minmax(0, 1fr); min-height: 100dvh }
main { position: relative }

header {
  display: grid;
  grid-template-columns: 1fr auto 1fr;
  align-items: center;
  gap: 0.5rem;
  padding: 0.5rem 1.25rem;

  /* A woven band. */
  border-bottom: 6px solid;
  border-image: repeating-linear-gradient(
      120deg, #c92f4a 0 14px, var(--gold) 0 21px, #128c8c 0 35px, #fff0cf 0 42px
    ) 6;
}

h1 { margin: 0; color: var(--primary-text); font-size: 1.35rem; font-weight: 700 }
hgroup { display: block; text-align: center }
hgroup p { margin: 0; font-size: 0.7rem; letter-spacing: 0.08em; text-transform: uppercase }
h2 { margin: 0; font: 700 1.3rem / 1.15 var(--font-heading) }
