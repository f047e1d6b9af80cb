.notice { display: grid; place-content: center; justify-items: center; gap: 1rem; height: 100%; padding: 1.25rem }
.notice > svg { width: 6rem }
p { max-width: 28rem; margin: 0; font: 1.25rem / 1.3 var(--font-heading); text-align: center }
