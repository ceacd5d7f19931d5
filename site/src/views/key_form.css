.key-form { flex: 1 1 32rem; display: flex; flex-flow: row wrap; align-items: center; gap: 0.5rem; max-width: none; }
input { flex: 0 1 14rem; width: auto; min-width: 0; }
.notice { margin: 0; color: var(--trouble); font-size: 0.9rem; overflow-wrap: anywhere; }

@media (max-width: 760px) {
  input { flex: 1 1 6rem; }
}
