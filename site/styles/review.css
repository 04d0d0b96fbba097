/* Previewing a draft, and reviewing it before it's published. */
.draft-bar { border-top: 1px solid var(--border); }
.draft-bar header { display: flex; flex-wrap: wrap; align-items: center; gap: 6px; min-height: 52px; padding: 8px 16px; }
.draft-bar header p { display: flex; flex-wrap: wrap; align-items: center; gap: 4px 10px; margin: 0; }
.strip { display: flex; gap: 12px; overflow-x: auto; margin: 0; padding: 3px 16px 10px; list-style: none; }
.strip li { flex: none; width: 160px; }
.strip .thumbnail { --scale: 0.2; height: 104px; border-radius: 6px; }
.strip .at-foot .s-page { bottom: 0; transform-origin: 0 100%; }
.strip small { margin-top: 5px; overflow: hidden; text-overflow: ellipsis; white-space: nowrap; }
.strip .affected small { color: var(--primary-text); font-weight: 600; }
.strip .affected small::before { content: "● "; }

dialog.workbench {
  display: flex;
  flex-direction: column;
  gap: 0;
  width: min(1240px, 100vw - 24px);
  max-width: none;
  max-height: calc(100dvh - 32px);
  padding: 0;
  overflow: hidden;
}
dialog.workbench:has(.chooser) { height: 900px; }
.workbench > :is(header, footer, .workbench-body) { margin: 0; padding: 14px 22px; }
.workbench > header { display: block; border-bottom: 1px solid var(--border); }
.workbench > header > * { margin: 2px 0; }
.workbench > footer { display: flex; flex-wrap: wrap; align-items: center; gap: 8px; border-top: 1px solid var(--border); }
.workbench .tools { gap: 8px; }
.workbench-body { flex: 1; min-height: 0; overflow: auto; background: var(--desk); }

.orphans, .dead-links {
  display: grid;
  grid-template-columns: minmax(0, 1fr);
  gap: 8px;
  margin-bottom: 18px;
  padding: 14px 16px;
  border: 1px solid #e39a2d;
  border-radius: 10px;
  background: var(--background);
}
:is(.orphans, .dead-links) h3 { display: flex; align-items: center; gap: 8px; margin: 0; }
:is(.orphans, .dead-links) h3 svg { color: #d9820b; }
:is(.orphans, .dead-links) td { white-space: normal; overflow-wrap: anywhere; }
.rescue { display: grid; grid-template-columns: minmax(0, 1fr) 13rem; align-items: center; gap: 6px 12px; }
.rescue label { grid-template-columns: repeat(2, minmax(0, 1fr)); align-items: center; gap: 4px 12px; margin: 0; overflow-wrap: anywhere; }
.rescue label > * { grid-column: auto; }
.rescue select { text-overflow: ellipsis; }

.chooser { display: grid; grid-template-columns: 190px minmax(0, 1fr); gap: 18px; align-items: start; }
.chooser [role="tablist"] { gap: 2px; margin: 0; border: 0; box-shadow: none; }
.chooser [role="tab"] {
  display: grid;
  justify-content: start;
  gap: 0;
  height: auto;
  padding: 7px 10px;
  border: 0;
  border-radius: 8px;
  text-align: start;
  white-space: normal;
  overflow-wrap: anywhere;
}
.chooser [role="tab"][aria-selected="true"] { background: var(--background); box-shadow: var(--paper-shadow); }
.chooser [role="tab"] small { font-weight: 400; }
.chooser [role="tabpanel"] { position: sticky; top: 0; margin: 0; padding: 0; }

.proof .s-page { overflow: hidden; border-radius: 8px; box-shadow: var(--paper-shadow); }

.pair { display: grid; grid-template-columns: repeat(auto-fit, minmax(min(100%, 240px), 1fr)); gap: 16px; }
.pair figure { min-width: 0; margin: 0; }
.pair figcaption { margin: 0 0 6px; color: var(--muted-foreground); font-weight: 600; }
.pair .link-note { margin: 8px 0 0; overflow-wrap: anywhere; }
.pair .s-page { zoom: 0.6; overflow: hidden; border-radius: 12px; box-shadow: var(--paper-shadow); }

[data-change="added"] { --mark: #14a35a; }
[data-change="removed"] { --mark: #e5383b; }
[data-change="changed"] { --mark: #8557f5; }
[data-change="moved"] { --mark: #e39a2d; }
.s-page [data-change] { outline: 3px solid var(--mark); outline-offset: 2px; }
.s-page > [data-change] { outline-offset: -3px; }
.legend { display: flex; flex-wrap: wrap; align-items: center; gap: 14px; margin-bottom: 8px; font-size: 0.85rem; }
.legend span::before { content: "■ "; color: var(--mark); }
.legend label { margin-inline-start: auto; }

.lookalikes { display: grid; grid-template-columns: repeat(auto-fill, minmax(min(100%, 560px), 1fr)); gap: 20px; }
.lookalikes article { padding: 16px 18px 18px; border-radius: 12px; background: var(--background); box-shadow: var(--paper-shadow); }
.lookalikes header { display: flex; flex-wrap: wrap; gap: 8px; margin-bottom: 14px; }
.lookalikes .pair:not(:has(.compact)) { grid-template-columns: minmax(0, 1fr); }
.lookalikes h2 { margin: 0; font-size: 1rem; }
