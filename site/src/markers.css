/* At either side the height stops short, to stay in the picture, and the pointer slides along it. */
.marker { position: absolute; inset: 0 0 auto; pointer-events: none }
.marker span { position: absolute; left: clamp(0px, var(--across) - var(--wide) / 2, 100% - var(--wide)); width: var(--wide); background: var(--voice) }
.pointer { --wide: 8px; top: 4px; height: 9px; clip-path: polygon(50% 0, 100% 66%, 100% 100%, 0 100%, 0 66%) }
.height { --wide: 3.2em; top: var(--marker-top); border-radius: 4px; color: var(--night); font-size: 0.8125rem; font-weight: 700; line-height: var(--marker-height); text-align: center; white-space: nowrap }

/* This stops short of the edges too, and is over the workshop's handles, since darts bounce there.
   It's hollow, to show which side of an awning the trail is on. */
.moment-dot { position: absolute; left: clamp(7px, var(--across), 100% - 7px); top: max(7px, var(--down)); z-index: 1; width: 14px; height: 14px; translate: -50% -50%; border: 1.5px solid var(--voice); border-radius: 50%; box-shadow: 0 0 0 1px var(--cream); pointer-events: none }

/* The picture keeps its colors in a high-contrast theme, so these have to as well. */
.marker, .moment-dot { forced-color-adjust: none }
