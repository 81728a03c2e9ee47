/* This is the hint in a large window with a mouse. layout.css has the other windows. */
.hints {
  position: relative;
  display: flex;
  justify-content: center;
  margin: auto 1rem 1.5rem;
}

.hint {
  display: flex;
  align-items: center;
  gap: 0.7rem;
  min-height: 2.9rem;
  margin: 0;
  padding: 0.5rem 1.1rem;
  border: 1px solid var(--rule);
  border-radius: 14px;
  background: var(--glass);
  font-size: 1rem;
  animation: appear 0.4s;
}
