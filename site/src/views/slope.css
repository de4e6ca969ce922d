canvas {
  display: block;
  width: 100%;
  height: auto;
  aspect-ratio: 1000 / 740;
  margin-inline: auto;
  border-radius: 12px;
  touch-action: pinch-zoom;

  /* A finger on the picture drags the kit, so this leaves room beside it to scroll. */
  max-width: 125dvh;
}
.over-find { cursor: pointer }
.over-piece { cursor: grab }
.holding { cursor: grabbing }
