/* A gutter is as wide as a drag handle, or as one of a line's buttons. */
.blocks { --gutter: 2rem; display: grid; grid-template-columns: minmax(0, 1fr); gap: 0.75rem }

.column-names {
  margin-bottom: -0.4rem;
  padding-inline: calc(1.5 * var(--gutter));
  text-align: center;
  font-weight: 600;
  color: var(--muted-foreground);
}

.blocks :global(.sortable-row) { align-items: start; gap: 0; padding: 0; border: 0 }

.blocks :global(.sortable-handle), .remove {
  flex: none;
  width: var(--gutter);
  height: 2.4rem;
  margin: 0;
}

.blocks :global(.sortable-handle:not(:hover, :focus)) { opacity: 0.6 }

.block-list { gap: 0.75rem }

.block-list > :global(.sortable-row) {
  position: relative;
  border: 1px solid var(--border);
  border-radius: 0.75rem;
}

.block-list > :global(.sortable-row > .sortable-handle) {
  position: absolute;
  top: 0.25rem;
  inset-inline-start: 0.25rem;
}

.block {
  display: grid;
  grid-template-columns: minmax(0, 1fr);
  flex: 1;
  gap: 0.5rem;
  min-width: 0;
  padding: 0.25rem 0.25rem 0.875rem;
}

header {
  display: flex;
  align-items: center;
  margin-bottom: -0.375rem;
  padding-inline-start: var(--gutter);
}

h3 {
  display: flex;
  flex: 1;
  align-items: center;
  gap: 0.5rem;
  font-size: 0.9rem;
  color: var(--primary-text);
}

.block-title { padding-inline: var(--gutter) }
.block-title :global(:is(textarea, .as-read)) { font-weight: 700 }

.add-block { display: flex; flex-wrap: wrap; align-items: center; gap: 0.5rem }

@media (width < 36rem) {
  .column-names { display: none }
  .block, .lines { gap: 1rem }
}
