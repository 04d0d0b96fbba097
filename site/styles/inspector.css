.inspector { height: 100%; overflow: auto; outline: none; }
.inspector section {
  display: grid;
  grid-template-columns: minmax(0, 1fr);
  gap: 12px;
  padding: 16px;
  border-bottom: 1px solid var(--border);
}
.inspector h2 { display: flex; align-items: center; gap: 8px; overflow-wrap: anywhere; }
.inspector p { margin: 0; }
.inspector .row { --gap: 6px; }
.guide p { display: flex; gap: 10px; color: var(--muted-foreground); }
.guide svg { flex: none; margin-top: 3px; color: var(--primary-text); }
.resemblance { background: var(--tint); }
.resemblance button { background: var(--background); }
.copy-panel h2 { color: var(--primary-text); }

.fields { display: grid; gap: 14px; }
.fields textarea { min-height: 0; resize: none; }
.setting { display: grid; gap: 6px; }
.setting-name { display: flex; align-items: center; gap: 8px; min-height: 20px; font-weight: 500; }
.setting-name button { margin-inline-start: auto; font-size: 0.8rem; }
.override-mark { padding: 0 7px; border-radius: 9px; background: var(--tint); color: var(--primary-text); font-size: 0.72rem; }
.overridden > :is(input, textarea) { border-color: var(--primary); }

.swatches { display: flex; flex-wrap: wrap; align-items: center; gap: 5px; }
.swatch, .swatches input {
  display: grid;
  place-items: center;
  width: 22px;
  height: 22px;
  min-height: 0;
  padding: 0;
  border: 1px solid #8886;
  border-radius: 50%;
}
.swatch svg { width: 14px; height: 14px; opacity: 0.5; }
.swatch[aria-pressed="true"] { box-shadow: 0 0 0 1.5px var(--background), 0 0 0 3px var(--primary); }
.swatches input { padding: 4px; border: 0; background: conic-gradient(red, gold, lime, cyan, blue, magenta, red); }
.swatches input::-webkit-color-swatch-wrapper { padding: 0; }
.swatches input::-webkit-color-swatch { border: 0; border-radius: 50%; }
.emoji { width: 28px; font-size: 20px; }

.override-list { margin: -6px -6px 0; padding: 0; list-style: none; }
.override-list li { margin: 0; }
.override-list button { display: flex; align-items: center; gap: 8px; width: 100%; padding: 5px 6px; border-radius: 6px; }
.override-list button:hover { background: var(--tint); }
.override-list svg { flex: none; color: var(--primary-text); }
.override-list span { flex: 1; overflow: hidden; text-align: start; text-overflow: ellipsis; white-space: nowrap; }
.override-list small { color: var(--muted-foreground); }
