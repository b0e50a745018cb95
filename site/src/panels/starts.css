.starts { flex: 1 }
.bars { position: absolute; inset: 0; display: flex; align-items: end; gap: 1px }
.plot:has(:focus-visible) { outline: 2px solid var(--ring); outline-offset: 3px }

.bar { position: relative; flex: 1; border-radius: 2px 2px 0 0; background: var(--disturbed); transition: height var(--glide) }
.outside { background: var(--bar-muted) }
.best { background: var(--bar) }
.current { min-height: 2px; background: var(--foreground) }

.best::before {
  content: "best\A▼";
  position: absolute;
  bottom: 100%;
  left: 50%;
  color: var(--primary-text);
  font-size: 0.72rem;
  font-weight: 700;
  line-height: 1.1;
  text-align: center;
  white-space: pre;
  translate: -50% -2px;
}

.band { position: absolute; inset-block: 0; background: repeating-linear-gradient(125deg, #f0392b24 0 7px, #f0392b0a 7px 14px) }

.slider { position: absolute; inset: 0; width: 100%; height: 100%; margin: 0; opacity: 0; cursor: ew-resize; appearance: none; touch-action: pan-y }

/* A thumb that's as wide as a bar puts each of the slider's values over its own bar. */
.slider::-webkit-slider-thumb { width: calc(100% / 96); appearance: none }
.slider::-moz-range-thumb { width: calc(100% / 96); border: 0 }

@media (max-width: 34rem) { .bars { gap: 0 } }

/* The start on show often has the shortest bar, so a frame marks its hours. */
@media (forced-colors: active), print {
  .band { border: 1px dashed CanvasText }
  .band:first-child { border-left: 2px solid CanvasText }
  .best::before { background: Canvas }
}

@media print { .bars { --disturbed: #b03a0c } }

@media (forced-colors: active) {
  .bars { --disturbed: Highlight; --foreground: CanvasText; --primary-text: CanvasText; forced-color-adjust: none }
}
