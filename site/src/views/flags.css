.flags { font-size: 0.85rem }
.flags > * { margin-top: 0.4rem }

.flag { display: flex; align-items: center; gap: 0.4rem; padding-inline: 0.25rem; color: var(--wrong) }
.flag.quiet { color: var(--muted-foreground) }

.review { padding: 0.5rem 0.75rem; border-radius: 0.5rem; background: var(--stale-wash) }

.question { display: flex; flex-wrap: wrap; align-items: center; justify-content: space-between; gap: 0.5rem }
.question p { font-weight: 600; color: var(--stale) }

/* A count of changed paragraphs says nothing about a single line. */
.changes :global(.prose-toolbar) { display: none }
.changes :global(del) { margin-inline-end: 0.3em }
.changes { margin-bottom: 0.375rem }
