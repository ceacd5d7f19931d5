.key-form { flex: 1 1 32rem; display: flex; flex-flow: row wrap; align-items: center; gap: 0.5rem; max-width: none; }
input { flex: 0 1 12.5rem; width: auto; min-width: 0; }
label { display: flex; align-items: center; gap: 0.4rem; margin: 0; color: var(--muted-foreground); font-weight: 400; white-space: nowrap; }
select { width: auto; color: var(--foreground); }
.notice { margin: 0; color: var(--trouble); font-size: 0.9rem; overflow-wrap: anywhere; }

@media (max-width: 760px) {
  input { flex: 1 1 6rem; }
}
