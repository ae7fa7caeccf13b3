.welcome {
  display: flex; flex-wrap: wrap; justify-content: space-between; gap: 0.2rem 1.5rem; max-width: none;
  margin-block: -0.5rem 1.25rem; padding: 0.55rem 0.9rem; border-radius: 8px; font-size: 0.9rem;
  background: color-mix(in srgb, var(--received) 13%, transparent);
}
.steps {
  display: grid; grid-template-columns: repeat(auto-fit, minmax(13rem, 1fr)); gap: 1rem; padding: 0;
}
.steps li { counter-increment: step; align-content: start; margin: 0; padding: 1.5rem }
.steps li::before {
  content: counter(step); color: var(--primary-text); font: 600 2.4rem / 1 var(--font-heading);
}
.steps button { justify-self: start }
