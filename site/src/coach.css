/* The height is fixed, so that the board doesn't move under a drag when the words change. */
.coach {
  display: grid;
  place-content: center;
  height: 2.8rem;
  margin: 0;
  font: 1.1rem/1.25 var(--font-heading);
  text-align: center;
  text-wrap: balance;
}

.refusal { color: #a3301d; }

@media (max-width: 50rem) {
  .coach { height: 3.5rem; font-size: 0.95rem; line-height: 1.2; }
}
