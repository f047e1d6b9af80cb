.help { width: min(46rem, 100vw - 1rem); max-width: none }
header { display: flex; align-items: center; justify-content: space-between }
h2, h3, .lesson p { margin: 0 }

.lessons { display: grid; grid-template-columns: repeat(3, 1fr); gap: 1rem }
.lesson { display: grid; align-content: start; gap: 0.6rem }

.lesson svg {
  width: 100%;
  height: 11rem;
  border-radius: var(--radius);
  background: var(--earth);
  font-size: 17px;
}

@media (max-width: 640px) {
  .lessons { grid-template-columns: 1fr; gap: 0.5rem }
  .lesson { grid-template-columns: 6rem 1fr; align-items: center }
  .lesson svg { height: 7.5rem }
}
