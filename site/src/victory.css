.victory { display: flex; align-items: center; gap: 1rem }
.stars { display: flex; font-size: 2.2rem }
strong { display: block; font: 700 1.4rem var(--font-heading) }
.verdict { display: block; color: var(--muted-foreground); font-size: 0.9rem; line-height: 1.2 }
a { flex: none }

@media (max-width: 640px), (max-height: 480px) {
  .victory { justify-content: space-between; gap: 0.5rem }
  .stars { font-size: 1.3rem }
  strong { font-size: 1rem }
  .verdict { font-size: 0.75rem }
}

@media (max-height: 480px) {
  .victory { flex-direction: column; text-align: center }
}

@media (prefers-reduced-motion: no-preference) {
  .stars { animation: award 0.6s cubic-bezier(0.3, 1.8, 0.6, 1) }
}

@keyframes award {
  from { scale: 0; rotate: -25deg }
}
