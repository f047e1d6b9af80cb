.bar { display: flex; flex-wrap: wrap; justify-content: space-between; gap: 0.35rem 1.5rem; padding: 0.5rem 1.25rem }
.group { display: flex; align-items: center; gap: 0.5rem; white-space: nowrap }
.naming { flex: 0 1 32rem; min-width: 0 }
label { display: flex; flex: 1; align-items: center; gap: 0.5rem; min-width: 0 }
input { flex: 1; width: 0; min-width: 0 }

@media (max-width: 640px), (max-height: 480px) {
  .bar { padding: 0.35rem 0.75rem; font-size: 0.875rem }
  .group { flex: 1 1 100%; gap: 0.35rem }
  .actions > * { flex: 1; gap: 0.25rem; padding-inline: 0.35rem }
}
