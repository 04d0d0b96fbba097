/* The width is the same as small_screen in views/editor.stet. */
@media (max-width: 799px) {
  .top-bar { padding: 6px 10px; }
  .top-bar nav { order: 1; width: 100%; }
  .top-bar nav a { padding: 5px 10px; }
  .tools { flex-wrap: wrap; }

  .overview { padding-top: 20px; }
  .overview > header .tools { margin-inline-start: 0; }
  .overview > header .ghost { padding-inline: 5px; }
  .gallery { grid-template-columns: repeat(auto-fill, minmax(150px, 1fr)); gap: 18px 14px; }
  .gallery:not(.of-masters) .thumbnail { --scale: 0.22; height: 170px; }

  .editor { display: grid; grid-template: minmax(0, 3fr) minmax(0, 2fr) / minmax(0, 1fr); }
  .drawer { display: flex; flex-direction: column; border-top: 1px solid var(--border); }
  .drawer [role="tablist"] { flex: none; margin: 0; padding-inline: 16px; }
  .drawer [role="tabpanel"] { flex: 1; min-height: 0; margin: 0; padding: 0; }
  .layers { grid-template-rows: minmax(0, 1fr); }
  .layers h2 { display: none; }
  .stage > header { padding: 4px 10px; }
  .canvas { padding: 20px 10px; }
  .strip { display: none; }
  .app:has(.drawer) .toasts { --toasts-inset: 10rem auto auto 1rem; }

  .workbench > :is(header, footer, .workbench-body) { padding: 12px; }
  .rescue, .rescue label { grid-template-columns: minmax(0, 1fr); }
  .rescue { margin-top: 8px; }
  .chooser { grid-template-columns: minmax(0, 1fr); }
  .chooser [role="tablist"] { flex-direction: row; overflow-x: auto; padding: 2px; }
  .chooser [role="tab"] { flex: none; width: auto; }
}
