/* Its height is fixed, so that the map never moves under the pointer. */
.hint { display: grid; place-content: center; height: 3.2rem; padding-inline: 12px; color: #fff; line-height: 1.25; text-align: center }

@media (width < 640px) { .hint { height: 4.6rem } }
