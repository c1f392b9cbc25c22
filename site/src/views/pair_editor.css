.pair {
  display: grid;
  grid-template-columns: minmax(0, 1fr) var(--gutter);
  flex: 1;
  min-width: 0;
  scroll-margin-block: 6rem;
}

.insert { width: var(--gutter); height: 2.4rem; margin-inline-start: 0.125rem }

.wording { position: relative; display: grid; grid-template: 1fr / minmax(0, 1fr) }

textarea, .as-read { grid-area: 1 / 1; padding: 0.4rem 0.625rem; line-height: 1.5rem }
textarea { min-height: 0; max-height: none; resize: none }
textarea:not(:hover, :focus) { border-color: color-mix(in srgb, var(--input) 55%, var(--card)) }
textarea::placeholder { font-weight: 400; opacity: 0.7 }
:is(textarea, .as-read):lang(ar) { font-size: 1rem }

.as-read {
  border: 1px solid transparent;
  white-space: pre-wrap;
  overflow-wrap: anywhere;
  pointer-events: none;
}

textarea:focus + .as-read { visibility: hidden }
textarea:not(:focus):has(+ .as-read) { color: transparent }

.phone:not(.long) { white-space: nowrap }

.shared {
  padding: 0.1rem 0.35rem;
  border-radius: 0.35rem;
  color: var(--primary-text);
  background: color-mix(in srgb, var(--primary) 14%, transparent);
}

.reach {
  display: flex;
  grid-column: 1 / -1;
  align-items: center;
  justify-self: start;
  gap: 0.4rem;
  padding: 0.25rem;
  font-size: 0.8rem;
  font-weight: 400;
  color: var(--muted-foreground);
}

.poster-only .reach { font-weight: 700; color: var(--primary-text) }
.poster-only .wording:not(.stale) textarea { border-color: var(--primary-text) }
.poster-only textarea { border-style: dashed }

.wording.stale textarea { border-color: var(--stale); background: var(--stale-wash) }

.stale-tag {
  position: absolute;
  top: -0.55rem;
  inset-inline-end: 0.6rem;
  padding-inline: 0.45rem;
  border-radius: 1rem;
  font-size: 0.7rem;
  font-weight: 700;
  line-height: 1rem;
  color: var(--card);
  background: var(--stale);
}
