/* A leaf can be held this many millimeters above and below the surface, so a tap there isn't a call.
   The picture is 530 mm high, and its top 100 are air. */
.leaf {
  --above: 36.4;
  --below: 48.4;

  position: absolute;
  top: calc(100% * (100 - var(--above)) / 530);
  height: calc(100% * (var(--above) + var(--below)) / 530);
}

/* Narrower leaves lie on top, so that none can hide a leaf of another kind. */
.leaf-almond { z-index: 1 }
.leaf-frogbit { z-index: 2 }

[role=slider] { height: 100%; border-radius: 14px; cursor: grab; touch-action: none; user-select: none }
[role=slider]:hover { background: rgb(255 255 255 / 0.06) }
[role=slider]:active { cursor: grabbing }

button {
  position: absolute;
  right: 0;
  bottom: 90%;
  display: grid;
  place-items: center;
  width: 24px;
  height: 24px;
  min-height: 0;
  padding: 0;
  border-radius: 50%;
  background: rgb(0 0 0 / 0.45);
  font-size: 0.8rem;
  opacity: 0.5;
}

.leaf:hover button, .leaf:focus-within button { opacity: 1 }
