@import "stet/look";

@palette { color: #1d4788; gray: warm }

body { background: #245f82 }
.board { position: relative; aspect-ratio: 1104 / 714 }
