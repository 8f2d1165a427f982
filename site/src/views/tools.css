.tools { gap: 4px; padding: 6px }
.tool { height: auto; gap: 8px; padding: 4px 12px 4px 8px; border: 2px solid transparent; background: none; box-shadow: none; color: inherit }
.tool:hover { background: #1d478812 }
.tool[aria-pressed="true"] { border-color: var(--delft); background: #fff }
.tool span { display: grid; line-height: 1.2; text-align: start }
.picture { width: 36px; height: 36px }
.extras { display: flex; align-items: center; padding-inline: 4px }

/* Here the map is too narrow for a row of six tools at their full size. */
@media (640px <= width < 800px) or (960px <= width < 1140px) {
  .tools { gap: 0 }
  .tool { gap: 3px; padding-inline: 3px 6px }
  .picture { width: 26px; height: 26px }
}

@media (width < 640px) {
  .tools { justify-self: stretch; gap: 0 }
  .tool { flex: 1 1 0; flex-direction: column; gap: 0; padding: 4px 0 }
  .tool span { text-align: center; font-size: 0.85rem }
  .extras { flex-basis: 100%; justify-content: space-around }
}
