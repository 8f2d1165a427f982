figure { margin: 0 }
figcaption { min-height: 3.6rem; margin-top: 6px; color: inherit; font-size: 0.9rem; line-height: 1.3 }
