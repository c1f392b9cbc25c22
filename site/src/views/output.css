.readiness {
  display: flex;
  align-items: center;
  gap: 0.6rem;
  min-height: 3rem;
  padding: 0.4rem 0.75rem;
  border: 1px solid currentColor;
  border-radius: 0.6rem;
  color: var(--stale);
  background: var(--stale-wash);
}

.readiness.ready { color: light-dark(#17663a, #86d9a6); background: light-dark(#e9f7ee, #16291d) }
.readiness p { display: grid; flex: 1 }
.readiness small { color: var(--stale) }
.readiness .version { color: inherit }

header {
  display: flex;
  flex-wrap: wrap;
  align-items: center;
  justify-content: space-between;
  gap: 0.5rem;
}

.panel {
  display: flex;
  flex: 1;
  flex-direction: column;
  gap: 0.75rem;
  min-height: 0;
  margin: 0;
  padding: 0;
  overflow-y: auto;
}

/* The sheet is as large as it can be while all of it shows, with the zoom buttons beside it. */
.wall { container-type: size; flex: 1; min-height: 22rem; overflow-y: auto }

.paper {
  display: grid;
  grid-template-columns: minmax(0, calc(100cqh * 210 / 297 - 1px)) auto;
  justify-content: center;
  gap: 0.25rem;
}

.paper :global(#poster) { display: block; width: 100%; height: auto }

.paper :global(.zoomable-buttons) { position: static; flex-direction: column; place-self: end center }

.actions {
  display: flex;
  flex-wrap: wrap;
  align-items: center;
  justify-content: center;
  gap: 0.5rem;
}

.actions small { flex: 1 1 9rem }

.poster-only-note { font-size: 0.9rem; font-weight: 600; color: var(--primary-text) }

.message { display: grid; gap: 0.5rem; margin-bottom: 0.5rem }

.bubble { padding: 0.75rem 1rem; border-radius: 1.1rem; background: var(--card) }
.bubble p { white-space: pre-wrap; overflow-wrap: anywhere }
.bubble b { color: var(--stale) }
.bubble.draft { user-select: none; color: var(--muted-foreground) }

@media (width < 60rem) {
  .wall { container-type: normal; flex: none }
  .paper { grid-template-columns: minmax(0, 36rem) }
  .paper :global(.zoomable-buttons) { flex-direction: row }
}
