@import "stet/look";

@palette { color: #2fb5b0 }

:root {
  --font-size: 14px;
  --font-sans: system-ui, sans-serif;
  --font-heading: "Iowan Old Style", "Palatino Linotype", Georgia, serif;
  --night: #0b1d24;
  --panel: #112a33;
  --line: #24434d;
  --late: #ffb347;
}

body { background: var(--night) }

main {
  display: grid;
  grid-template-columns: minmax(0, 1fr);
  gap: 10px;
  max-width: 1500px;
  margin: 0 auto;
  padding: 10px 16px 16px;
}

.masthead {
  display: flex;
  flex-wrap: wrap;
  align-items: center;
  gap: 6px 12px;

  h1 { margin: 0 auto 0 0; font-size: 26px; font-weight: 600 }
  em { color: var(--late) }
}

#river { display: block; width: 100%; height: 330px }
