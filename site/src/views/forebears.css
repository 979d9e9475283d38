.forebears { grid-column: 1 / -1; min-width: 0; margin-top: 1rem }
.forebears header { display: flex; align-items: center; justify-content: space-between; margin-bottom: 0.5rem }
h2 { margin: 0; font-size: 1.35rem; font-weight: 500 }
