/* This is the watch. draw/framing.stet keeps the names and the flags off it by `watch_corner`, so
   change that whenever its place or size changes here, in either layout. */
.readout {
  position: absolute;
  top: 8px;
  left: 8px;
  display: flex;
  align-items: center;
  flex-direction: column;
  margin: 0;
  padding: 4px 8px;
  border-radius: 10px;
  background: #0b1d24d9;
  text-align: center;
  font-variant-numeric: tabular-nums;

  b { min-width: 4.2em; font-size: 16px }
}

.distance { min-width: 3.3em; color: var(--soft) }

@media (width < 1180px) {
  .readout { flex-direction: row; gap: 8px; top: 4px; padding-block: 0 }
}
