.facts { display: grid; gap: 0.5rem }

header {
  display: flex;
  flex-wrap: wrap;
  align-items: center;
  justify-content: space-between;
  gap: 0 0.75rem;
}

header h2 { font-size: 1rem }
header p { flex: 1; font-size: 0.85rem }

ul {
  display: grid;
  grid-template-columns: repeat(auto-fill, minmax(10.5rem, 1fr));
  gap: 0.5rem;
  margin: 0;
  padding: 0;
}

.fact {
  display: grid;
  grid-template-columns: minmax(0, 1fr);
  align-content: start;
  gap: 0.3rem;
  margin: 0;
  padding: 0.5rem 0.625rem 0.375rem;
  border: 1px solid var(--border);
  border-radius: 0.75rem;
  background: var(--card);
}

.names {
  display: flex;
  flex-wrap: wrap;
  gap: 0 0.5rem;
  direction: ltr;
  overflow-wrap: anywhere;
  font-size: 0.85rem;
  font-weight: 600;
  color: var(--primary-text);
}

.names > span { flex: auto }
.spelled { font-size: 0.85rem }

/* Groups of Eastern digits change places even in a field that runs from the left. */
input[type="tel"] { unicode-bidi: bidi-override }

.fact footer { display: flex; align-items: center; justify-content: space-between }
.doubt { color: var(--wrong) }

@media (width < 36rem) {
  header p { flex-basis: 100%; order: 1 }
}
