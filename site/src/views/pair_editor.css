.pair { flex: 1; min-width: 0; scroll-margin-block: 6rem }

.wording { position: relative; display: grid }

textarea { min-height: 0; max-height: none; padding-block: 0.4rem; line-height: 1.5rem; resize: none }
textarea:lang(ar) { font-size: 1.08em }

.stale textarea { border-color: var(--stale); background: var(--stale-wash) }

.stale-tag {
  position: absolute;
  top: -0.55rem;
  inset-inline-end: 0.6rem;
  padding-inline: 0.45rem;
  border-radius: 1rem;
  font-size: 0.7rem;
  font-weight: 700;
  line-height: 1rem;
  color: var(--card);
  background: var(--stale);
}
