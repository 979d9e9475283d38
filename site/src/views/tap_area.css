/* The top 100 mm of the picture's 530 are air. A swipe still scrolls, but quick taps don't zoom. */
.water {
  position: absolute;
  inset: calc(100% * 100 / 530) 0 0;
  cursor: pointer;
  touch-action: manipulation;
  user-select: none;
  -webkit-tap-highlight-color: transparent;
}

/* The glass would hide an outline that lay outside it. */
.water:focus-visible { outline: 2px solid var(--amber); outline-offset: -2px; border-radius: 0 0 12px 12px }

/* Its place is in millimeters, and the water and the sand are 900 by 430. It fits in a ring. */
.pointer {
  position: absolute;
  left: calc(100% * var(--x) / 900);
  top: calc(100% * var(--y) / 430);
  width: max(4px, 1.3%);
  aspect-ratio: 1;
  translate: -50% -50%;
  border-radius: 50%;
  background: var(--amber);
  box-shadow: 0 0 0 1px var(--background), 0 0 0 2px var(--foreground);
}

small { position: absolute; inset: auto 0 0.25rem; font-size: 0.75rem; line-height: 1; text-align: center }

/* A click gives the water the focus too, but these wait for a key. */
.water:not(:focus-visible, .keyed:focus) :is(.pointer, small) { display: none }
