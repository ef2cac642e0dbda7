@import "stet/look";

@palette { color: #c2255c; gray: warm }

:root {
  --ink: #43231a;
  --faint-ink: #7a5a4e;
  --cream: #fff7ec;
  --paper: #fffefb;
  --berry: #c2255c;
  --tray: #fdeee9;
  --tray-edge: #f2d2ca;
  --gain: #0b7a4b;
  --loss: #b3261e;
  --radius: 12px;
  --font-heading: "Iowan Old Style", "Palatino Linotype", Georgia, "Liberation Serif", serif;
}

html, body { background: var(--cream) }

.shopfront { min-height: 100dvh; color: var(--ink); background: var(--cream) }

/* Stripes, with a row of scallops cut along their lower edge. */
.awning {
  height: 34px;
  background: repeating-linear-gradient(90deg, #ee7b9f 0 44px, #fde3e3 44px 88px);
  mask:
    linear-gradient(#000 0 0) 0 0 / 100% 18px no-repeat,
    radial-gradient(22px 16px at 50% 0, #000 97%, transparent) 0 18px / 44px 16px repeat-x;
}

.shopfront > header,
.shopfront > main {
  box-sizing: border-box;
  max-width: 1320px;
  margin: 0 auto;
  padding: 0 24px;
}

.shopfront > header {
  display: flex;
  flex-wrap: wrap;
  gap: 12px 24px;
  align-items: center;
  justify-content: space-between;
  padding-block: 12px 14px;
}

h1 { margin: 0; font-size: clamp(1.7rem, 4vw, 2.4rem); line-height: 1.1; color: var(--berry) }
h2 { font-family: var(--font-heading) }
hgroup p { margin: 2px 0 0; color: var(--faint-ink) }

.shopfront > main {
  display: grid;
  grid-template-columns: minmax(0, 1fr) 340px;
  gap: 20px;
  align-items: start;
  padding-bottom: 48px;
}

.case {
  grid-column: 1;
  padding: 14px 16px;
  border-radius: 20px;
  background: #fff;
  box-shadow: 0 1px 2px #43231a1a, 0 6px 24px #43231a0f;
}

.case > header {
  display: flex;
  flex-wrap: wrap;
  gap: 8px 16px;
  align-items: center;
  justify-content: space-between;
  margin-bottom: 4px;
}

@media (width < 1040px) {
  html { scroll-padding-bottom: 46dvh }
  .shopfront > main { display: flex; flex-direction: column; align-items: stretch }
}

@media (width < 640px) {
  .shopfront > header { padding-inline: 14px }
  .shopfront > main { gap: 14px; padding-inline: 6px }
  .case { padding: 12px 8px }
}
