@import "stet/look";

@palette { color: #f6b94d; gray: cool }

/* It's always dusk in the square, so the page is always dark. */
:root {
  color-scheme: dark;
  --radius: 12px;
  --font-heading: "Iowan Old Style", "Palatino Linotype", Palatino, Georgia, serif;
  --night: #14132b;
  --panel: #1e1c3d;
  --edge: #353160;
  --cream: #fff3dc;
  --faint: #b4aed6;
  --gold: #f6b94d;
  --hum: #5fd4f4;
  --chest: #8be68b;
  --head: #ffd257;
  --squeak: #ff82b8;

  /* The picture's width over its height, which picture.stet gives as 960 and 500. */
  --picture-shape: 1.92;

  /* A marker's label has this top and height, and whatever would cover it steps down below it. */
  --marker-top: 10px;
  --marker-height: 1.125rem;
  --below-marker: calc(var(--marker-top) + var(--marker-height) + 3px);

  background: var(--night);

  /* Otherwise the square would change size whenever the panels outgrew the window. */
  overflow-y: scroll;
}

/* These bring the look's own parts into the same colors. */
body {
  --background: var(--night);
  --secondary: #3b3670;
  --accent: #353160;
  --popover: var(--panel);
  --card: var(--panel);
  --border: var(--edge);
  --muted-foreground: var(--faint);
  background: var(--night);
  color: var(--cream);
}

/* Whatever belongs to a register takes its color from --voice. */
.in-hum { --voice: var(--hum) }
.in-chest { --voice: var(--chest) }
.in-head { --voice: var(--head) }
.in-squeak { --voice: var(--squeak) }

.panel { background: var(--panel); border: 1px solid var(--edge); border-radius: 14px; padding: 12px 14px }

/* This is a class, since the dialogs that come with Stet keep their own headings. */
.heading { margin: 0; font-family: var(--font-heading); font-size: 1.1rem }

/* Words that lie over the picture. */
.caption { position: absolute; margin: 0; padding: 5px 14px; border-radius: 99px; background: #14132bcc; font-size: 0.8125rem; pointer-events: none; white-space: nowrap }

/* What comes and goes above the chart keeps its room, so that the chart holds still. */
.absent { visibility: hidden }

.refusal { margin: 0; color: #ffb3a7; font-size: 0.8125rem }

/* The square sticks to the top here, so a control that gets the focus has to come into view below
   its picture, and below the first instructions. */
@media (max-width: 860px) and (orientation: portrait) {
  :root { scroll-padding-top: calc(100vw / var(--picture-shape) + 5.5rem) }
}
