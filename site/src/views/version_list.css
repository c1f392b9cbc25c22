.versions { display: grid; gap: 0.5rem }

details { padding: 0.125rem 0.75rem; border: 0; border-radius: 0.6rem; background: var(--card) }
details[open] { padding-bottom: 0.75rem }
p { white-space: pre-wrap; overflow-wrap: anywhere }

.phone { white-space: nowrap }

.sides { margin-top: 0.25rem }
.title { margin-top: 0.75rem; font-weight: 700 }
