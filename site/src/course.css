.readout {
  position: absolute;
  top: 6px;
  left: 8px;
  display: flex;
  align-items: center;
  gap: 12px;
  margin: 0;
  padding: 2px 12px;
  border-radius: 10px;
  background: #0b1d24d9;
  font-variant-numeric: tabular-nums;

  b { min-width: 4.2em; font-size: 16px }
}

.distance { min-width: 3.3em; color: var(--soft) }
