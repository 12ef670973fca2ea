/* There's room for three lines, so that the buttons below don't jump when the advice changes. */
.coach {
  display: flex;
  flex: none;
  align-items: center;
  gap: 10px;
  min-height: 5.8em;
  margin: 0;
  padding: 8px 16px;
  background: var(--selected);
}

.coach :global(svg) { flex: none; color: var(--stuck) }

@media (width < 900px) {
  .coach { min-height: 0 }
}
