.choices { display: grid; gap: 0.1rem; margin: -0.5rem }
.choices :global(button) {
  justify-content: start; gap: 0.6rem; width: 100%; color: var(--foreground);
}
small { margin-top: 0.3rem; padding: 0.5rem 0.6rem 0.2rem; border-top: 1px solid var(--border) }
