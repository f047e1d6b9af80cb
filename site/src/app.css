.game { display: grid; grid-template: auto minmax(19rem, 1fr) auto / minmax(0, 1fr); min-height: 100dvh }
main { position: relative }
