.star-total { color: var(--muted-foreground); white-space: nowrap; }
.earned { color: light-dark(#b97d0a, #f0c050); }

.shelves {
  display: flex;
  flex-wrap: wrap;
  align-items: center;
  gap: 0.4rem 1.25rem;
  margin-bottom: 0.6rem;
  padding-block: 0.45rem;
  border-block: 1px solid var(--rule);
  outline: none;
}

.shelves h2 { min-width: 8.4rem; font-size: 1.15rem; white-space: nowrap; }
.row { --gap: 0.3rem; }
.row button:not(.ghost) { border: 1px solid var(--rule); background: var(--sheet); }
#new-crate { margin-inline-end: 0.2rem; font-size: 0.85rem; }

form { display: flex; width: auto; gap: 0.3rem; }
input { width: 8rem; }
#refusal { flex-basis: 100%; color: var(--refuted); font-weight: 600; }

/* A long list shows part of its third row, so that it's plain that it scrolls. */
.crates {
  display: grid;
  flex: 1 1 18rem;
  grid-template-columns: repeat(auto-fill, minmax(10.5rem, 1fr));
  gap: 0.25rem;
  max-height: 4.6rem;
  margin: 0;
  padding: 2px;
  overflow-y: auto;
  list-style: none;
}

.crates li { display: flex; margin: 0; border: 1px solid var(--rule); border-radius: 6px; }
.crates li:hover { border-color: var(--primary); }
.crates li:has([aria-current]) { border-color: var(--primary); background: var(--sheet); box-shadow: 0 0 0 1px var(--primary); }
.crates button { border-radius: 5px; outline-offset: -2px; font-size: 0.8rem; }

.crate {
  display: flex;
  flex: 1;
  align-items: center;
  justify-content: space-between;
  padding: 0.15rem 0.4rem;
  line-height: 1rem;
  white-space: nowrap;
}

.crates small { color: var(--muted-foreground); font-size: 0.72rem; line-height: inherit; }

.throw-out {
  display: grid;
  flex: none;
  place-items: center;
  width: 1.5rem;
  min-height: 1.5rem;
  color: var(--muted-foreground);
}

.throw-out:hover { color: var(--refuted); }

.welcome { max-width: 34rem; margin: 2rem auto; padding: 1.5rem; }
.welcome ul { margin: 0; padding-inline-start: 1.2rem; }
