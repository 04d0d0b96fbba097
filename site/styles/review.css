/* Previewing a draft, and reviewing it before it's published. */
.draft-bar { border-top: 1px solid var(--border); }
.draft-bar header { display: flex; flex-wrap: wrap; align-items: center; gap: 6px; min-height: 52px; padding: 8px 16px; }
.draft-bar header p { display: flex; flex-wrap: wrap; align-items: center; gap: 4px 10px; margin: 0; }
.strip { display: flex; gap: 12px; overflow-x: auto; margin: 0; padding: 3px 16px 10px; list-style: none; }
.strip li { flex: none; width: 160px; }
.strip .thumbnail { --scale: 0.2; height: 104px; border-radius: 6px; }
.strip small { margin-top: 5px; overflow: hidden; text-overflow: ellipsis; white-space: nowrap; }
.strip .affected small { color: var(--primary-text); font-weight: 600; }
.strip .affected small::before { content: "● "; }
