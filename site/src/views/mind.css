ul { display: grid; gap: 0.15rem; margin: 0; padding: 0; font-size: 0.8rem }
li { display: grid; grid-template-columns: 7.5rem 1fr; align-items: center; margin: 0; color: var(--muted-foreground) }
span { min-width: 6px; height: 6px; border-radius: 3px; background: #34534f; transition: width 0.15s }

[aria-current=true] { color: var(--amber) }
[aria-current=true] span { background: var(--amber) }
