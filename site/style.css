@import "stet/look";

@palette { color: #f2b84b; gray: cool }

:root {
  --font-heading: "Iowan Old Style", "Palatino Linotype", Palatino, Georgia, "Liberation Serif", serif;
  --night: #090c24;
}

html, body { background: var(--night); color: #eef0ff; }

main {
  display: grid;
  grid-template: 4rem minmax(0, 1fr) 6rem / minmax(0, 1fr);
  height: 100dvh;
}

canvas { position: fixed; inset: 0; width: 100%; height: 100%; }
header, footer { position: relative; }
