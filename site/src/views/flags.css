.flags { font-size: 0.85rem }
.flags > * { margin-top: 0.4rem }

.flag {
  display: flex;
  align-items: center;
  gap: 0.4rem;
  padding-inline: 0.25rem;
  color: var(--wrong);
}

.flag.quiet { color: var(--muted-foreground) }

.review { padding: 0.5rem 0.75rem; border-radius: 0.5rem; background: var(--stale-wash) }

.question {
  display: flex;
  flex-wrap: wrap;
  align-items: center;
  justify-content: space-between;
  gap: 0.5rem;
}

.question p { font-weight: 600; color: var(--stale) }

.before, .after { overflow-wrap: anywhere }
.before { color: var(--muted-foreground) }
.after { margin-bottom: 0.375rem }

del, ins { padding-inline: 0.15rem; border-radius: 0.2rem }
del { background: light-dark(#f8cfc9, #5e2a24) }
ins { background: light-dark(#c5ebcf, #1f4d30) }
