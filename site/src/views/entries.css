.logbook { grid-column: 1 / -1; min-width: 0; margin-top: 1rem; outline: none }
h2 { margin: 0 0 0.5rem; font-size: 1.35rem; font-weight: 500 }
p { margin: 0 }
.purpose, .traits, .shelter { color: var(--muted-foreground) }

ol { display: grid; grid-template-columns: repeat(auto-fill, minmax(min(20rem, 100%), 1fr)); gap: 0.75rem; margin: 0; padding: 0; list-style: none }

.entry {
  display: flex;
  flex-direction: column;
  gap: 0.5rem;
  margin: 0;
  padding: 0.8rem 1rem 0.9rem;
  border: 1px solid var(--border);
  border-radius: 12px;
  background: var(--card);
  font-size: 0.82rem;

  /* Painting fifty entries that are out of sight would slow each of the tank's frames. */
  content-visibility: auto;
  contain-intrinsic-block-size: auto 24rem;
}

header { display: flex; gap: 0.75rem; align-items: baseline; justify-content: space-between; margin-bottom: -0.4rem }
h3 { margin: 0; font-size: 1.2rem; font-weight: 500 }
h3 small { color: var(--muted-foreground); font: 0.75rem var(--font-sans); letter-spacing: 0; white-space: nowrap }
.hatched { flex: none; color: var(--amber); font-weight: 600 }

dl { display: grid; grid-auto-flow: column; grid-template: repeat(3, auto) / auto auto; gap: 0.15rem 1.75rem; margin: 0; font-size: 0.8rem }
dl div { display: flex; gap: 0.4rem; justify-content: space-between }
dt { display: flex; gap: 0.4rem; align-items: center; color: inherit; font-weight: 400 }
dd { margin: 0; font-variant-numeric: tabular-nums }
.unblamed { color: var(--muted-foreground) }

.lesson { font: italic 1rem/1.25 var(--font-heading) }

footer { display: flex; gap: 0.75rem; align-items: end; justify-content: space-between; margin-top: auto }
button { flex: none }
em { display: block; color: var(--coral); font-style: normal }
