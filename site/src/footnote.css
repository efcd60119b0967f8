.footnote {
  margin-top: 4px;
  padding: 2px 8px;
  border-radius: 10px;
  background: #08111a;
  color: var(--faint);
  font-size: 0.8rem;
  font-weight: 500;
}

.chancy { color: var(--nearly-awake) }
.reckless { background: #b02a1d; color: #fff }

@media (max-width: 560px) {
  .footnote { padding-inline: 2px; font-size: 0.72rem }
}

@media (forced-colors: active) {
  .chancy { outline: 1px solid; outline-offset: -1px }
  .reckless { forced-color-adjust: none; outline: none; background: CanvasText; color: Canvas }
}
