.guide { padding: 10px 10px 8px }
h2 { display: flex; justify-content: space-between; align-items: baseline; padding: 0 6px }
h2 .note { font: 0.74rem var(--font-sans); letter-spacing: 0 }

.guide :global(tr:has(.latest)) { --row-background: var(--rim) }
.sign { display: flex; align-items: center; gap: 6px; white-space: nowrap }
.sign :global(.glyph) { flex: none; width: 17px }

.often {
  --bar: color-mix(in srgb, var(--stage) 50%, transparent);
  display: block;
  padding-left: 4px;
  border-radius: 3px;
  background: linear-gradient(var(--bar), var(--bar)) no-repeat;
}

@media (forced-colors: active) {
  .guide :global(tr:has(.latest)) { outline: 2px solid Highlight; outline-offset: -2px }
  .often { forced-color-adjust: none; background-image: linear-gradient(transparent 85%, CanvasText 0); color: CanvasText }
}
