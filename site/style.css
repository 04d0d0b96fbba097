@import "stet/look";
@import "./styles/blocks.css";
@import "./styles/frame.css";
@import "./styles/editor.css";
@import "./styles/inspector.css";
@import "./styles/review.css";
@import "./styles/small-screens.css";

@palette { color: #6d3fe0 }

:root {
  --font-size: 14px;
  --font-sans: Inter, -apple-system, "Segoe UI", Roboto, "Liberation Sans", sans-serif;
  --desk: color-mix(in oklab, var(--background), var(--foreground) 4.5%);
  --tint: color-mix(in oklab, var(--background), var(--primary) 11%);
  --paper-shadow: 0 0 0 1px #0000000f, 0 2px 8px #00000012;
}
