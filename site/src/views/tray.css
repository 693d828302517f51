.frame {
  padding: 9px;
  border-radius: 14px;
  background: linear-gradient(160deg, #8a5c36, #5d3a1f 55%, #734a29);
  box-shadow: 0 1px 0 #ffffff40 inset, 0 8px 22px #2b160833;
}

#tray {
  display: block;
  width: 100%;
  border-radius: 7px;
  background: radial-gradient(ellipse at 50% 35%, #33504a, #1f3532 85%);
  box-shadow: 0 2px 10px #0009 inset;
  user-select: none;
  -webkit-user-select: none;
  touch-action: none;
}

.placed, .turning { transition: transform 0.35s cubic-bezier(0.3, 0.9, 0.4, 1); }
.placed.carried { transition: none; }
.carried > .handle { opacity: 0; }
.shadow { fill: #071210; opacity: 0.5; }

.handle { cursor: grab; outline: none; }
.handle:hover { --contour: #fff4dd; }
.handle:focus-visible { --contour: #8fd0ff; --contour-width: 5; }
.face.selected { --tint: #e9b47c; }
.face.selected .label { fill: #2b1a10; stroke: #fff8e8; stroke-width: 2; }
.face.selected text { fill: #fff8e8; }

.label { fill: #fbf3e0; stroke: #3a211480; }
.chalk { fill: #fff; stroke: #3a2114; stroke-width: 1.2; }
text { fill: #2b1a10; font: 700 15px var(--font-sans); text-anchor: middle; }

.overlay { pointer-events: none; }
.landing { fill: #fff4dd30; stroke: #fff4dd; stroke-width: 2; stroke-dasharray: 6 5; }

.scissors { color: #2b1a10; cursor: pointer; font-size: 16px; }
.scissors circle { fill: #fbf3e0; }
.scissors:hover circle { fill: #ffd98a; }

@media (max-width: 640px) {
  /* On a short screen, the tray shrinks to leave room for the tests below it. */
  .frame { justify-self: center; width: clamp(15rem, (100svh - 11.5rem) * 0.75, 100%); }
  /* This is the tall felt's zoom, in play/bench.stet. */
  .face > circle, .face > text, .chalk, .scissors > circle { scale: 1.3; }
}

@media (prefers-reduced-motion: reduce) {
  .placed, .turning { transition: none; }
}
