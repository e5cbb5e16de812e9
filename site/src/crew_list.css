.rig {
  display: flex;
  align-items: center;
  gap: 8px;

  select { width: auto }
}

/* Two short lines fit beside the menu, so the toolbar is no taller for them. */
.beside-rig { display: grid; justify-items: start; margin-right: auto; font-size: 13px; line-height: 15px }
.balance { margin: 0; color: var(--soft) }
.follow { display: flex; align-items: center; gap: 6px; min-height: 24px; font: inherit }

.seats {
  gap: 0;
  margin: 0;

  > :global(li) {
    height: var(--lane);
    min-height: 0;
    margin: 0;
    padding: 0 12px 0 6px;
    gap: 4px;
    border: 0;
    border-top: 1px solid var(--line);
    border-radius: 0;
    background: var(--panel);
    box-shadow: none;
  }

  :global(.sortable-handle) { touch-action: pinch-zoom }
}

.seat {
  display: grid;
  flex: 1;
  grid-template-columns: 56px minmax(0, 1fr) 46px 60px 46px 100px;
  align-items: center;
  gap: 6px;
  font-variant-numeric: tabular-nums;

  small { color: var(--soft); font-size: 11px }
  select { min-height: 0; height: 30px; padding-block: 0 }
}

.headings {
  flex: none;
  height: 26px;
  padding: 0 12px 0 42px;
  color: var(--soft);
  font-size: 12px;
}

.place {
  display: grid;
  font-weight: 600;
  line-height: 1.1;

  small { font-weight: 400 }
}

.who, .strength { display: flex; align-items: center; gap: 6px }
.who i { flex: none; width: 12px; height: 12px; border-radius: 50% }
.strength i { height: 5px; border-radius: 3px; background: var(--soft) }

/* The list draws a handle's dots in the page's own pale color, whatever the theme. */
@media (forced-colors: active) {
  .seats :global(.sortable-handle) {
    background-image: radial-gradient(circle, CanvasText 1.2px, transparent 1.7px);
    outline-color: Highlight;
  }
}

@media (width < 500px) {
  .seat { grid-template-columns: 46px minmax(0, 1fr) 24px 42px 36px 64px; gap: 3px; font-size: 12px }
  .seat small { font-size: 9px }
  .seat select { padding-inline: 6px 0; background-image: none }
  .headings { font-size: 9px }
  .pace small, .who i { display: none }
  .who { gap: 2px }
  .strength { gap: 3px; padding-right: 5px }
  .beside-rig { order: 1; display: flex; flex-wrap: wrap; align-items: center; gap: 2px 14px; width: 100% }
  .rig { margin-right: auto }
}

@media (width < 360px) {
  .seats > :global(li) { padding-inline: 0 4px }
  .seat { grid-template-columns: 46px minmax(0, 1fr) 22px 20px 36px 62px }
  .headings { padding-inline: 36px 4px }
  .headings span { overflow: hidden; text-overflow: ellipsis }
  .strength i { display: none }
}
