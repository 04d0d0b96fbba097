/* The editor's layers and canvas. */
.editor { min-height: 0; }
.editor h2 { margin: 0; font-size: 0.95rem; font-weight: 600; }

.layers { display: grid; grid-template: auto minmax(0, 1fr) / minmax(0, 1fr); height: 100%; }
.layers h2 { padding: 17px 16px 10px; }
.layers [role="tree"] { height: 100%; border: 0; }
.layer { display: flex; align-items: center; gap: 7px; min-width: 0; }
.layer svg { flex: none; opacity: 0.65; }
.layer span { overflow: hidden; text-overflow: ellipsis; white-space: nowrap; }
.layer.of-copy { font-weight: 600; }
.layer.of-copy, .layer.in-copy svg { color: var(--primary-text); }
.layer.is-hidden { color: var(--muted-foreground); text-decoration: line-through; }
.layer-mark { flex: none; padding: 0 6px; border-radius: 9px; background: var(--tint); color: var(--primary-text); font-size: 0.7rem; }
[role="treeitem"]:has(.in-range) { background: var(--tint); }

.stage { display: flex; flex-direction: column; height: 100%; }
.stage > header {
  display: flex;
  flex-wrap: wrap;
  align-items: center;
  gap: 6px 10px;
  padding: 8px 16px;
  border-bottom: 1px solid var(--border);
}
.stage .clipboard { flex: 1 0 auto; justify-content: end; }
.stage h1 { margin: 0; font-size: 1.1rem; overflow-wrap: anywhere; }

.canvas { flex: 1; min-height: 0; overflow: auto; padding: 28px 24px; background: var(--desk); }
.of-master .canvas {
  background: radial-gradient(#8b6be055 1px, transparent 1px) 0 0 / 16px 16px, var(--tint);
}
.canvas .s-page { max-width: 1200px; margin-inline: auto; box-shadow: var(--paper-shadow); }
.canvas.phone-sized .s-page { max-width: 390px; }
.canvas .s-page.compact { --gutter: 28px; max-width: 360px; padding-block: 16px; border-radius: 12px; }
.canvas .blank { padding: 80px 24px; color: #666; text-align: center; }

.pickable { position: relative; outline-offset: -1px; cursor: default; user-select: none; scroll-margin: 32px; }
.pickable:not(:has(*)) { outline-offset: 2px; }
.pickable.vacant { min-width: 48px; min-height: 48px; outline: 1px dashed #999; }
.pickable.added { outline: 1px dashed #0f8a5f; }
.pickable.added::before {
  content: "+";
  position: absolute;
  z-index: 1;
  top: -8px;
  right: -8px;
  width: 16px;
  border-radius: 50%;
  background: #0f8a5f;
  color: #fff;
  font: 700 13px/16px var(--font-sans);
  letter-spacing: 0;
  text-align: center;
  pointer-events: none;
}
.pickable:hover:not(:has(:hover)) { outline: 1px solid #1c7ff2; }
.pickable[data-copy]:is(:hover, :has(.picked)) { outline: 1px dashed #8557f5; }
.canvas .s-page .pickable.picked { outline: 2px solid #1c7ff2; }
.canvas .s-page .pickable.picked:is([data-copy], [data-copy] *) { outline-color: #8557f5; }
.pickable[data-copy]:is(:hover, .picked, :has(.picked))::after {
  content: "❖ " attr(data-copy);
  position: absolute;
  z-index: 1;
  bottom: 100%;
  left: -1px;
  padding: 0 7px;
  border-radius: 5px 5px 0 0;
  background: #6d3fe0;
  color: #fff;
  font: 600 11px/19px var(--font-sans);
  letter-spacing: 0;
  text-transform: none;
  white-space: nowrap;
  pointer-events: none;
}

.master-picker { --popover-width: 33rem; }
.master-picker .of-masters {
  display: grid;
  grid-template-columns: repeat(auto-fill, minmax(140px, 1fr));
  align-items: start;
  gap: 14px;
}
.master-picker button { display: grid; grid-template-columns: minmax(0, 1fr); gap: 4px; overflow-wrap: anywhere; }
.master-picker button:disabled { opacity: 1; color: var(--muted-foreground); }
.master-picker button:disabled .thumbnail { opacity: 0.4; }
.master-picker button:enabled:hover .thumbnail { box-shadow: 0 0 0 2px var(--primary); }
.master-picker .thumbnail { --scale: 0.2; height: 96px; }
.master-picker .thumbnail > .compact { --scale: 0.28; }
