.readiness {
  display: flex;
  align-items: center;
  gap: 0.6rem;
  min-height: 3rem;
  padding: 0.4rem 0.75rem;
  border: 1px solid currentColor;
  border-radius: 0.6rem;
  color: var(--stale);
  background: var(--stale-wash);
}

.readiness.ready { color: light-dark(#17663a, #86d9a6); background: light-dark(#e9f7ee, #16291d) }
.readiness p { display: grid; flex: 1 }
.readiness small { color: var(--stale) }
.readiness .version { color: inherit }

header {
  display: flex;
  flex-wrap: wrap;
  align-items: center;
  justify-content: space-between;
  gap: 0.5rem;
}

.panel {
  display: flex;
  flex: 1;
  flex-direction: column;
  gap: 0.75rem;
  min-height: 0;
  margin: 0;
  padding: 0;
  overflow-y: auto;
}

/* The sheet is as large as it can be while all of it shows. */
.wall { container-type: size; flex: 1; min-height: 22rem; overflow-y: auto }
.paper { width: min(100cqw, 100cqh * 210 / 297 - 1px); margin-inline: auto }
.paper :global(#poster) { display: block; width: 100%; height: auto }

/* The zoom buttons would cover a corner of the poster. */
@media (hover: hover) {
  .paper:not(:hover, :focus-within) :global(button) { opacity: 0 }
}

.actions {
  display: flex;
  flex-wrap: wrap;
  align-items: center;
  justify-content: center;
  gap: 0.5rem;
}

.actions small { flex: 1 1 9rem }

.poster-only-note { font-size: 0.9rem; font-weight: 600; color: var(--primary-text) }

.message { display: grid; gap: 0.5rem; margin-bottom: 0.5rem }

.bubble { padding: 0.75rem 1rem; border-radius: 1.1rem; background: var(--card) }
.bubble p { white-space: pre-wrap; overflow-wrap: anywhere }
.bubble b { color: var(--stale) }
.bubble.draft { user-select: none; color: var(--muted-foreground) }

@media (width < 60rem) {
  .wall { container-type: normal; flex: none }
  .paper { width: min(100%, 36rem) }
}
