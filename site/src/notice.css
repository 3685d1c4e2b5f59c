/* In this corner it hides neither the wall nor the play buttons, even on the smallest phone. */
.notice {
  position: fixed;
  inset: 0.25rem 0.5rem auto auto;
  z-index: 1;
  display: flex;
  align-items: center;
  gap: 0.5rem;
  width: 17.5rem;
  padding: 0.2rem 0.25rem 0.2rem 0.6rem;
  font-size: 0.85rem;
  line-height: 1.2;
}

button { flex: none }
