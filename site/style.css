@import "stet/look";

@palette { color: #0b6b68; gray: warm }

:root {
  --font-sans: system-ui, "Segoe UI", "Noto Sans", "Noto Sans Arabic", sans-serif;
  --bar-height: 3.5rem;
  --desk: light-dark(#f6f3ec, #171614);
  --wall: light-dark(#e7e1d4, #22201d);
  --stale: light-dark(#9a5b00, #f2b654);
  --stale-wash: light-dark(#fff5e0, #352913);
  --wrong: light-dark(#b3261e, #ff9b91);
}

body { background: var(--desk) }
h1, h2, h3, p { margin-block: 0 }

/* The frame */

.bar {
  position: sticky;
  top: 0;
  z-index: 5;
  display: flex;
  align-items: center;
  gap: 0.25rem;
  height: var(--bar-height);
  padding-inline: 1.5rem;
  border-bottom: 1px solid var(--border);
  background: var(--card);
}

.bar h1 {
  display: flex;
  align-items: center;
  gap: 0.5rem;
  margin-inline-end: 1rem;
  font-size: 1.15rem;
  color: var(--primary-text);
}

.history:dir(rtl) svg { scale: -1 1 }

.app > main { display: grid; grid-template-columns: minmax(0, 1fr) minmax(24rem, 37%) }

.editor {
  display: grid;
  grid-template-columns: minmax(0, 62rem);
  align-content: start;
  justify-content: center;
  gap: 1rem;
  padding: 1.25rem 1.5rem 4rem;
}

.output {
  position: sticky;
  top: var(--bar-height);
  display: flex;
  flex-direction: column;
  gap: 0.75rem;
  height: calc(100dvh - var(--bar-height));
  padding: 1rem 1.25rem;
  background: var(--wall);
}

/* English is on the left and Arabic on the right, as on the poster, whatever the page's language. */
.sides {
  display: grid;
  grid-template-columns: repeat(2, minmax(0, 1fr));
  gap: 0.5rem;
  direction: ltr;
}

/* Toasts keep to the editor's side, away from the exports. */
.toasts { --toasts-inset: auto auto 1rem 1rem }
.toasts:dir(rtl) { --toasts-inset: auto 1rem 1rem auto }

@media (width < 60rem) {
  .app > main { grid-template-columns: minmax(0, 1fr) }
  .output { position: static; height: auto }
}

/* In one column the exports can scroll anywhere but over the bar, so toasts pile up there. */
@media screen and (width < 60rem) {
  .toasts, .toasts:dir(rtl) { --toasts-inset: 0 0 auto 0; display: grid; margin-inline: auto }
  .toast { grid-area: 1 / 1 }
  .toast:first-child { z-index: 1 }
}

@media (width < 36rem) {
  .bar, .editor, .output { padding-inline: 0.625rem }
  .sides { grid-template-columns: minmax(0, 1fr); gap: 0.25rem }
}

/* Paper gets the poster and nothing else. */

@page { size: A4; margin: 0 }

#printout { display: none }

@media print {
  body { background: white }
  .app > :not(#printout) { display: none }
  #printout { position: fixed; inset: 0; display: block; width: 100%; height: 100% }
}
