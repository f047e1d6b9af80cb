.controls { display: flex; gap: 0.5rem }
button { min-height: 2.6rem; white-space: nowrap }

@media (max-width: 640px) {
  .controls, button { flex: 1 }
}
