.appearance, .inks { display: flex; align-items: center; gap: 0.5rem }
.appearance { gap: 0.875rem }

.inks button {
  width: 1.5rem;
  height: 1.5rem;
  min-height: 0;
  padding: 0;
  border: 1px solid var(--input);
  border-radius: 50%;
}

.inks button[aria-pressed="true"] { box-shadow: 0 0 0 2px var(--wall), 0 0 0 4px var(--foreground) }
