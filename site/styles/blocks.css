/* How blocks look, both in the editor and in the exported pages. */
.s-page, .s-page * { box-sizing: border-box; margin: 0; min-width: 0; }
.s-page {
  --gutter: max(20px, 5cqw, 50cqw - 540px);
  display: flex;
  flex-direction: column;
  container-type: inline-size;
  background: #fff;
  color: #1d2621;
  font: 16px/1.5 -apple-system, "Segoe UI", Roboto, "Liberation Sans", sans-serif;
  overflow-wrap: anywhere;
}
/* Past 1200px, only the outermost blocks' gutters take up the extra room. */
.s-page > * > * { --gutter: clamp(20px, 5cqw, 60px); }
.s-page :where(a) { color: inherit; text-decoration: none; }
.s-page a:hover { text-decoration: underline; }

.s-band, .s-hero, .s-stack, .s-card { display: flex; flex-direction: column; }
.s-bar, .s-columns, .s-row { display: flex; flex-wrap: wrap; }
.s-band, .s-hero, .s-bar { padding-inline: var(--gutter); }
.s-band { gap: 24px; padding-block: 48px; }
.s-hero { gap: 16px; padding-block: 64px; align-items: center; text-align: center; }
.s-bar { gap: 12px 24px; padding-block: 18px; align-items: center; justify-content: space-between; }
.s-page > :not(.s-band, .s-hero, .s-bar) { margin: 12px var(--gutter); }
.s-columns { gap: 28px; align-self: stretch; }
.s-columns > * { flex: 1 1 170px; }
/* A block that wraps is as wide as those above it. The nth is held to an nth of the row, or else to
   the narrowest share that's at least 170px, since the second term of any narrower one is huge. A
   page has room for five. A grid would be shorter, but it stacks Columns that are in a Row or a Bar. */
.s-columns {
  --half: max((100% - 28px) / 2, (368px - 100%) * 99999);
  --third: max((100% - 56px) / 3, (566px - 100%) * 99999);
  --quarter: max((100% - 84px) / 4, (764px - 100%) * 99999);
  --fifth: max((100% - 112px) / 5, (962px - 100%) * 99999);
}
.s-columns > :nth-child(3) { max-width: min(var(--half), var(--third)); }
.s-columns > :nth-child(4) { max-width: min(var(--half), var(--third), var(--quarter)); }
.s-columns > :nth-child(n + 5) { max-width: min(var(--half), var(--third), var(--quarter), var(--fifth)); }
.s-row { gap: 12px 22px; align-items: center; }
.s-stack { gap: 10px; justify-content: center; }
.s-bar > .s-stack { gap: 2px; }
.s-card {
  gap: 8px;
  padding: 16px;
  border: 1px solid #1d26211f;
  border-radius: 18px;
  background: #fff;
  color: #1d2621;
}

.s-title, .s-heading, .s-subheading, .s-paragraph, .s-caption, .s-quote {
  min-width: 1ch;
  min-height: 1lh;
  white-space: pre-line;
}
.s-title, .s-heading, .s-subheading, .s-quote {
  font-family: "Iowan Old Style", Palatino, Georgia, "Liberation Serif", serif;
  font-weight: 600;
  line-height: 1.15;
}
.s-title { font-size: clamp(34px, 6cqw, 56px); letter-spacing: -0.02em; text-wrap: balance; }
.s-heading { font-size: 32px; letter-spacing: -0.01em; }
.s-subheading { font-size: 22px; }
.s-quote { font-size: 30px; font-style: italic; font-weight: 400; }
.s-paragraph { max-width: 62ch; }
.s-caption { font-size: 12px; font-weight: 700; letter-spacing: 0.09em; text-transform: uppercase; }

.s-button {
  width: fit-content;
  padding: 9px 20px;
  border-radius: 22px;
  background: #1d2621;
  color: #fff;
  font-size: 14px;
  font-weight: 600;
}
.s-card > .s-button:last-child { margin-top: auto; }
.s-picture {
  display: grid;
  place-items: center;
  align-self: stretch;
  min-width: 130px;
  min-height: 130px;
  border-radius: 12px;
  background: #eef0ec;
  font-size: 64px;
}
.s-card > .s-picture { min-width: 0; margin-bottom: 6px; }
.s-columns > .s-picture { min-height: 300px; border-radius: 22px; font-size: 130px; }
.s-divider { align-self: stretch; height: 17px; border: 0; color: inherit; }
.s-divider { background: linear-gradient(currentColor 0 0) center / 100% 1px no-repeat; }
