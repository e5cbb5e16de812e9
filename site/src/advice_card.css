.advice {
  display: flex;
  flex-wrap: wrap;
  align-items: center;
  row-gap: 4px;
  min-height: 34px;
  outline: none;
}

[role=status]:has(p) { flex: 1 1 200px; padding-right: 10px }
p { margin: 0; color: var(--late); font-size: 13px; line-height: 17px; text-wrap: balance }
button { flex: none }
