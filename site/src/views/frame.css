.window { width: 100cqw; height: 100cqh }
.window :global(.zoomable-frame) { border: 0; border-radius: 0; background: none }
.buttons-left :global(.zoomable-buttons) { inset-inline: 8px auto }
