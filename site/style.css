@import "stet/look";

/* The green of a motorway sign. */
@palette { color: #0b7a5c }

:root {
  --radius: 0.6rem;
  --page: light-dark(#eef2ef, #0c1110);

  --bar: light-dark(#17966f, #45c49e);
  --bar-muted: light-dark(#c6d3cd, #3a4743);
  --heat-low: light-dark(#d9fbec, #14302a);
  --heat-high: light-dark(#00603f, #5fe0b8);
  --hover: light-dark(#1222200f, #ffffff12);
  --glide: 0.35s ease;
  --axis-width: 2.3rem;

  /* The diagram is dark in both themes. */
  --land: #122220;
  --on-land: #f2f7f4;
  --on-land-muted: #9db5ad;
  --asphalt: #41554f;
  --flow: #52d6ae;
  --picked: #ffc53d;
  --disturbed: #ff9466;
  --job: #2563c9;
}

@media (prefers-reduced-motion: reduce) { :root { --glide: 0s } }

html, body { background: var(--page) }

.app { max-width: 96rem; margin: 0 auto; padding: 0.9rem 1.25rem 2rem }

.masthead { display: flex; flex-wrap: wrap; align-items: center; gap: 0.75rem; margin-bottom: 0.9rem }
.masthead hgroup { flex: 1 1 14rem; display: block }
.masthead h1 { font-size: 1.35rem; line-height: 1.2; letter-spacing: -0.01em }
.masthead p { margin: 0; color: var(--muted-foreground); font-size: 0.875rem }
.logo {
  display: grid;
  place-items: center;
  width: 2.6rem;
  height: 2.6rem;
  border-radius: 0.55rem;
  outline: 2px solid white;
  outline-offset: -4px;
  background: #0b7a5c;
  color: white;
  font-size: 1.3rem;
}

.board { display: grid; grid-template-columns: minmax(0, 1fr); gap: 0.75rem }
@media (min-width: 72rem) {
  .board { grid-template: "map side" auto "under side" 1fr / minmax(0, 1fr) 31rem }
  .map { grid-area: map }
  .answers { grid-area: side }
  .under { grid-area: under }
}
.under { display: flex; flex-wrap: wrap; gap: 0.75rem; min-width: 0 }
.under > .box { display: flex; flex-direction: column; max-height: 21rem }

.box { --background: var(--card); min-width: 0; padding: 0.85rem 1rem; border: 1px solid var(--border); border-radius: 0.9rem; background: var(--card) }
.box > header { display: flex; flex-wrap: wrap; align-items: baseline; justify-content: space-between; gap: 0 1rem; margin-bottom: 0.6rem }
.box h2 { font-size: 0.95rem }
.key { display: inline-flex; align-items: center; gap: 0.35rem; color: var(--muted-foreground); font-size: 0.78rem }
.plot { position: relative; display: flex; flex: 1; min-height: 7.75rem; margin: 0.9rem 0.4rem 0 var(--axis-width) }
.subhead { margin: 1rem 0 0.5rem; padding-top: 0.8rem; border-top: 1px solid var(--border); font-size: 0.9rem }
.summary { margin: 0; min-height: 2lh }
.note { margin: 0.7rem 0 0; color: var(--muted-foreground); font-size: 0.8rem }
dialog pre { margin-top: 0.75rem }

/* A tooltip lies over the next cell or stretch, and mustn't take its clicks. */
.tip { pointer-events: none }

@media (max-width: 34rem) {
  .app { padding-inline: 0.6rem }
  .box { padding-inline: 0.7rem }
}

/* Paper and high contrast both drop backgrounds, which is what the bars and the diagram's land are.
   On paper they're kept. In high contrast, each part's own sheet says what it keeps. */
@media print {
  :root { --bar: #0b7a5c; --bar-muted: #7f8a85 }
  .app { print-color-adjust: exact }
}

@media (forced-colors: active) {
  :root { --bar: Highlight; --bar-muted: color-mix(in srgb, CanvasText 50%, Canvas) }
}
