/* The top bar, and the overviews below it. */
.app { display: grid; grid-template: auto minmax(0, 1fr) / minmax(0, 1fr); height: 100dvh; }

.top-bar {
  display: flex;
  flex-wrap: wrap;
  align-items: center;
  gap: 4px 24px;
  padding: 8px 16px;
  border-bottom: 1px solid var(--border);
}
.wordmark { display: flex; align-items: center; gap: 8px; font-size: 1.15rem; font-weight: 700; }
.wordmark svg, .tile strong svg { color: var(--primary-text); }
.top-bar nav { display: flex; gap: 4px; }
.top-bar nav a {
  display: flex;
  align-items: center;
  gap: 7px;
  padding: 7px 12px;
  border-radius: var(--radius);
  color: var(--muted-foreground);
  font-weight: 500;
  text-decoration: none;
}
.top-bar nav a:hover { color: var(--foreground); }
.top-bar nav a[aria-current] { background: var(--tint); color: var(--primary-text); }
.tools { display: flex; align-items: center; gap: 4px; margin-inline-start: auto; }
.count { padding: 0 6px; border-radius: 9px; background: #8882; font-size: 0.75rem; }
.storage-warning { display: flex; flex-wrap: wrap; align-items: center; gap: 6px 12px; margin: 0; border-radius: 0; }
.site-choice h2 { outline: none; }
.site-choice .sides { display: grid; grid: auto auto / auto-flow 1fr; gap: 8px 12px; }
.site-choice .sides button { justify-content: center; white-space: normal; }

.overview { outline: none; overflow: auto; padding: 32px max(16px, 3vw, 50vw - 700px) 64px; background: var(--desk); }
.overview > header {
  display: flex;
  flex-wrap: wrap;
  align-items: center;
  justify-content: space-between;
  gap: 16px;
  margin-bottom: 24px;
}

.gallery {
  display: grid;
  grid-template-columns: repeat(auto-fill, minmax(230px, 1fr));
  gap: 26px 22px;
  margin: 0;
  padding: 0;
  list-style: none;
}
.gallery.of-masters { grid-template-columns: repeat(auto-fill, minmax(min(100%, 340px), 1fr)); }
.tile { margin: 0; }
.tile a { display: grid; color: inherit; text-decoration: none; }
.tile strong { display: flex; align-items: center; gap: 6px; margin-top: 10px; overflow-wrap: anywhere; }
.tile small { color: var(--muted-foreground); }
.tile a:hover .thumbnail { box-shadow: 0 0 0 2px var(--primary), 0 8px 22px #0002; }

.thumbnail {
  --scale: 0.28;
  position: relative;
  height: 230px;
  overflow: hidden;
  contain: strict;
  border-radius: 10px;
  background: #fff;
  box-shadow: var(--paper-shadow);
  transition: box-shadow 120ms;
}
.thumbnail > .s-page {
  position: absolute;
  width: calc(100% / var(--scale));
  scale: var(--scale);
  transform-origin: 0 0;
  pointer-events: none;
}
.of-masters .thumbnail { --scale: 0.55; }
.of-masters .thumbnail > .s-page { top: 50%; left: 50%; transform: translate(-50%, -50%); }
.of-masters .thumbnail > .compact { --scale: 0.62; width: 340px; }
.of-masters .compact > :only-child:not(:has(*)) { align-self: center; scale: 2; }

/* Toasts keep clear of the inspector, and of the buttons at the foot of a dialog. */
.toasts { --toasts-inset: auto auto 6rem 1rem; max-width: 17.5rem; }
