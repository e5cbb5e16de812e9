section {
  display: grid;
  gap: 3px;
  padding: 4px 6px 10px 12px;
  border-radius: 8px;
  background: var(--night);
  font-size: 13px;
}

header { display: flex; align-items: center; gap: 2px }
h3 { flex: 1; margin: 0; color: var(--clash); font-size: 13px }
p { margin: 0 }
.count { color: var(--soft); font-variant-numeric: tabular-nums }

.chain {
  display: flex;
  flex-wrap: wrap;
  gap: 0 5px;
  margin: 0;
  padding: 0;
  color: var(--soft);
  font-size: 12px;
  list-style: none;

  li { margin: 0 }
  li + li::before { content: "→ " }
}
