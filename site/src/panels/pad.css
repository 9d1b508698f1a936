.pad {
  display: flex;
  justify-content: center;
  gap: 0.4rem;
  touch-action: none;
  user-select: none;
}

button { min-width: 3.4rem }
button:not(.primary) { background: #4a3d61; color: var(--paper) }
button:not(.primary):active { background: #66558a }
/* There's no redo, so Undo stands a little apart from the thumb that runs. */
.undo { margin-right: 0.4rem }
.keys :global(kbd) { color: inherit; border-color: currentColor }
.inviting { box-shadow: 0 0 0 2px var(--gold), 0 0 14px var(--gold) }

@media (max-width: 40rem), (pointer: coarse) {
  button { flex: 1; min-width: 0; height: var(--pad-height); padding: 0; font-size: 1rem }
  .keys { display: none }
}
