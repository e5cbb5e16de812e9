hgroup { margin-right: auto; gap: 0 }
h2 { margin: 0; font-size: 14px }
p { margin: 0; color: var(--soft); font-size: 12px }
