/* Its height is fixed, so that the map never moves under the pointer. */
.hint { display: grid; place-content: center; height: 3.2rem; padding-inline: 12px; color: #fff; line-height: 1.25; text-align: center }

.hint p { margin: 0 }

.unread { justify-self: center; padding: 1px 8px; border-radius: 6px; background: var(--paper); color: var(--alarm) }

.question {
  display: flex;
  align-items: center;
  justify-content: center;
  gap: 4px 8px;
  padding: 5px 6px 5px 14px;
  border-radius: 10px;
  background: var(--paper);
  color: var(--alarm);
  font-weight: 600;
}

.question button { flex: none }

@media (width < 1200px) { .question p { font-size: 0.85rem; line-height: 1.1 } }

@media (width < 640px) {
  .hint { height: 6rem; font-size: 0.85rem }
  .question { flex-wrap: wrap; padding-inline: 6px }
}
