.game { display: grid; grid-template: auto minmax(19rem, 1fr) auto / minmax(0, 1fr); min-height: 100dvh }
.game.drafting { grid-template-rows: auto 1fr auto }
main { position: relative }

/* On a phone that's held sideways, the panel goes beside the corral. */
@media (max-height: 480px) and (min-width: 560px) {
  .game { grid-template: auto 1fr / minmax(0, 1fr) 18.5rem }
}
