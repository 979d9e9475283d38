/* The top 100 mm of the picture's 530 are air. A swipe still scrolls, but quick taps don't zoom. */
.water {
  position: absolute;
  inset: calc(100% * 100 / 530) 0 0;
  cursor: pointer;
  touch-action: manipulation;
  user-select: none;
  -webkit-tap-highlight-color: transparent;
}
