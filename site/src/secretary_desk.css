.desk {
  display: flex;
  flex-flow: row wrap;
  align-items: center;
  gap: .75rem 1.5rem;
  padding: .9rem 1.2rem;
  border: 1px solid color-mix(in oklab, var(--mango) 45%, var(--background));
  border-radius: var(--radius);
  background: color-mix(in oklab, var(--mango) 13%, var(--background));
}
.desk > div { flex: 1 1 18rem }
h2 { margin: 0; font-size: 1.05rem }
p { margin: .15rem 0 0 }
.close-vote { background: var(--mango); color: #2a1c00; font-weight: 600 }
