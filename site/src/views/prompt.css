.prompt { display: flex; gap: 0.5rem 1rem; align-items: center; justify-content: space-between; min-height: 2.5rem; outline: none }
p { margin: 0; font: italic 1.15rem/1.25 var(--font-heading) }
button { flex: none }

/* This keeps its height, so that the tools below don't move under a finger. */
@media (max-width: 36rem) {
  .prompt { min-height: 5rem }
  p { font-size: 1rem }
}

/* The longest report takes five lines here. */
@media (width < 22.5rem) {
  .prompt { min-height: 6.25rem }
}
