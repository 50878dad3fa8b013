.guide { display: grid; grid-template-columns: repeat(auto-fill, minmax(min(19rem, 100%), 1fr)); gap: 1rem }
.card { --gap: .6rem; align-content: start }
.emblem {
  display: grid;
  place-content: center;
  width: 2.75rem;
  height: 2.75rem;
  border-radius: 50%;
  background: var(--mango);
  color: #2a1c00;
  font-size: 1.2rem;
}
