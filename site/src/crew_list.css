.rig {
  display: flex;
  align-items: center;
  gap: 8px;

  select { width: auto }
}

.balance { margin: 0 auto 0 0; color: var(--soft); font-size: 13px }

.seats {
  gap: 0;
  margin: 0;

  > :global(li) {
    height: var(--lane);
    min-height: 0;
    margin: 0;
    padding: 0 12px 0 6px;
    gap: 4px;
    border: 0;
    border-top: 1px solid var(--line);
    border-radius: 0;
    background: var(--panel);
    box-shadow: none;
  }
}

.seat {
  display: grid;
  flex: 1;
  grid-template-columns: 52px minmax(0, 1fr) 50px 62px 48px 96px;
  align-items: center;
  gap: 6px;
  font-variant-numeric: tabular-nums;

  small { color: var(--soft); font-size: 11px }
  select { min-height: 0; height: 30px; padding-block: 0 }
}

.headings {
  height: 26px;
  padding: 0 12px 0 38px;
  color: var(--soft);
  font-size: 12px;
}

.place {
  display: grid;
  font-weight: 600;
  line-height: 1.1;

  small { font-weight: 400 }
}

.who, .strength { display: flex; align-items: center; gap: 6px }
.who i { flex: none; width: 12px; height: 12px; border-radius: 50% }
.strength i { height: 5px; border-radius: 3px; background: var(--soft) }
