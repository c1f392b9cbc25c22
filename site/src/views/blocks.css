.blocks { display: grid; gap: 0.75rem }

.column-names {
  margin-bottom: -0.25rem;
  padding-inline: 3.5rem;
  font-weight: 600;
  color: var(--muted-foreground);
}

.block {
  display: grid;
  flex: 1;
  gap: 0.5rem;
  min-width: 0;
  padding: 0.5rem 0.5rem 0.75rem;
  border: 1px solid var(--border);
  border-radius: 0.75rem;
  background: var(--card);
}

header, h3 { display: flex; align-items: center; gap: 0.5rem }
h3 { flex: 1; font-size: 0.9rem; color: var(--primary-text) }

.block-title :global(textarea) { font-weight: 700 }

@media (width < 36rem) {
  .column-names { display: none }
}
