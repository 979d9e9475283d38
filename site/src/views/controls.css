.controls { display: flex; flex-wrap: wrap; gap: 0.75rem 1.25rem }

fieldset { display: flex; gap: 0.5rem; min-width: 0; margin: 0; padding: 0; border: 0 }
legend { margin-bottom: 0.35rem; padding: 0; font-size: 0.85rem; font-weight: 600 }
small { color: var(--muted-foreground); font-size: 0.75rem; font-weight: 400 }
legend small { margin-left: 0.25rem }

.tray { flex: 1 1 30rem; flex-direction: row }
.tray canvas { flex: none; width: 2.75rem }
.tray button small { display: block; margin-top: 0.15rem }

.tray button {
  flex: 1;
  justify-content: start;
  height: auto;
  padding: 0.5rem 0.6rem;
  background: var(--card);
  line-height: 1.2;
  text-align: start;
  white-space: normal;
}

.tray button:disabled { opacity: 0.7 }
.tray button:enabled:hover { background: var(--accent) }

.care { display: grid; gap: 0.5rem; align-content: end }
.dial { display: flex; gap: 0.6rem; align-items: center; justify-content: space-between; font-size: 0.85rem; font-weight: 600 }

@media (max-width: 36rem) {
  .care { flex: 1 }
  .tray button { flex-direction: column; gap: 0.1rem; text-align: center }
}
