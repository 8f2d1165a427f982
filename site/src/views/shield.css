/* It's wide enough for a second tap that misses the first. */
.shield { position: fixed; z-index: 1; width: 100px; height: 100px; translate: -50% -50%; touch-action: manipulation }
