.masthead { display: flex; flex-wrap: wrap; align-items: start; gap: 1rem 2rem; padding-bottom: .75rem }
.masthead > .stack { --gap: .6rem; flex: 1 1 26rem }
.note { max-width: 44rem; white-space: pre-line; overflow-wrap: anywhere }

@media screen { .progress { display: grid; justify-items: end; gap: .75rem } }

.steps { display: flex; gap: 1.1rem; margin: .5rem 0 0; padding: 0; list-style: none; counter-reset: step }
.steps li { display: flex; align-items: center; gap: .4rem; margin: 0; color: var(--muted-foreground) }
.steps li::before {
  counter-increment: step;
  content: counter(step);
  display: grid;
  place-content: center;
  width: 1.6rem;
  height: 1.6rem;
  border: 1px solid var(--input);
  border-radius: 50%;
  font-size: .8rem;
}
.steps li.done::before { content: "✓"; border: 0; background: var(--muted) }
.steps li[aria-current] { color: var(--foreground); font-weight: 600 }
.steps li[aria-current]::before { border: 0; background: var(--primary); color: var(--primary-foreground) }
