.controls { display: flex; gap: 0.5rem }
button { min-height: 2.6rem; white-space: nowrap }

@media (max-width: 640px), (max-height: 480px) {
  button { padding-inline: 0.4rem; font-size: 0.875rem }
  .controls, button { flex: 1 }
  .trial button { flex-basis: auto }
}
