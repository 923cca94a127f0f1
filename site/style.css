@import "stet/look";

@palette { color: #17694f; gray: warm }

/* Green always means firm money, and amber always means money that's only possible. */
:root {
  --font-size: 15px;
  --font-heading: "Iowan Old Style", Charter, "Bitstream Charter", Georgia, serif;
  --radius: 0.6rem;
  --paper: light-dark(#f8f5ee, #121513);
  --firm-wash: light-dark(#e3f1e9, #183127);
  --possible: light-dark(#8a5400, #f2bd62);
  --possible-wash: light-dark(#fdf1d7, #352a14);
  --possible-stripes: repeating-linear-gradient(135deg, #e9a635 0 4px, #f7d48f 4px 8px);
}

/* The focus mustn't scroll to a place behind the sticky tabs. */
html { scroll-padding-top: 6rem }

html, body { background: var(--paper) }
h2 { font-family: var(--font-heading); font-size: 1.55rem }
hgroup p { max-width: 48rem; color: var(--muted-foreground) }

.eyebrow {
  font-size: 0.75rem;
  font-weight: 600;
  letter-spacing: 0.06em;
  text-transform: uppercase;
  color: var(--muted-foreground);
}

.figure { font: 700 2.6rem / 1.15 var(--font-heading); color: var(--primary-text) }
.is-possible { color: var(--possible) }
.two-lines { display: grid; justify-items: start; gap: 0.1rem; white-space: normal; text-align: start }
.two-lines small { font-weight: 400; color: var(--muted-foreground) }
tr { --row-background: var(--card) }
th { background: var(--card) }
td .two-lines { padding-block: 0.25rem }

.page-width { max-width: 76rem; margin-inline: auto; padding-inline: clamp(1rem, 3vw, 2rem) }

.masthead { display: flex; flex-wrap: wrap; align-items: center; gap: 0.75rem 1rem; padding-block: 1.5rem 1rem }
.masthead hgroup { flex: 1 1 15rem }
.masthead h1 { font-size: clamp(1.3rem, 3vw, 1.9rem) }

.logo {
  display: grid;
  place-items: center;
  width: 3.25rem;
  height: 3.25rem;
  border-radius: 1rem;
  font-size: 1.5rem;
  background: var(--primary);
  color: var(--primary-foreground);
}

.small-print { padding-block: 2.5rem; font-size: 0.85rem; color: var(--muted-foreground) }

.sections { display: grid; grid-template-columns: minmax(0, 1fr); gap: 2.25rem }
.sections > section { display: grid; grid-template-columns: minmax(0, 1fr); gap: 1rem }

.with-aside { display: grid; grid-template-columns: minmax(0, 1fr); gap: 2rem; align-items: start }

.box {
  display: grid;
  grid-template-columns: minmax(0, 1fr);
  gap: 1rem;
  padding: 1.1rem;
  border: 1px solid var(--border);
  border-radius: 1.1rem;
  background: var(--card);
}

@media screen and (min-width: 58rem) {
  .with-aside { grid-template-columns: minmax(0, 1fr) 22.5rem }
}

/* In a short window, a sticky aside's last lines could never be scrolled into view. */
@media screen and (min-width: 58rem) and (min-height: 42rem) {
  .with-aside > aside { position: sticky; top: 4.75rem }
}

@media print {
  html, body { background: none }
  .screen-only { display: none !important }
}
