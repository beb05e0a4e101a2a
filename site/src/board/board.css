/* The board is as large as it can be while all of it shows in the window. */
.board {
  width: min(100%, max(20rem, (100dvh - 6.5rem) * var(--aspect)));
  position: relative;
  container-type: inline-size;
  margin-inline: auto;
  overflow: hidden;
  border-radius: 14px;
  background: hsl(var(--hue) 34% 10%);
  box-shadow: 0 0 0 1px var(--edge), 0 24px 60px #0009;
}

/* Each room's walls and floor have their own tint. */
.room-vestibule { --hue: 233 }
.room-cloister { --hue: 205 }
.room-orangery { --hue: 160 }
.room-library { --hue: 20 }
.room-armory { --hue: 218 }
.room-ballroom { --hue: 335 }
.room-crypt { --hue: 185 }
.room-hall_of_eyes { --hue: 252 }

svg { display: block; width: 100%; user-select: none; touch-action: pinch-zoom }

/* The lights dip as the bell rings. */
.blackout { position: absolute; inset: 0; background: #04050e; opacity: 0; pointer-events: none }

.current { fill: none; stroke: var(--guess); stroke-width: 3; stroke-dasharray: 7 7 }
.misjudged { stroke: var(--night); stroke-width: 4; paint-order: stroke }
.misjudged :global(.sheet) { fill-opacity: 1 }
.stage-revealed .mark { opacity: 0.3 }
.stage-revealed .clue { opacity: 0.45 }

/* The other beams give way to the current mark's. */
.using-ghosts.stage-planning :global(.beam:not(.chosen)) { opacity: 0.45 }

/* Statues and marks stand back while the player is working on something else. */
.using-statues.stage-planning .mark { opacity: 0.55 }
.statue, .mark { transition: opacity 0.3s }
.board:not(.using-statues) .statue { opacity: 0.4 }

/* A faded statue keeps to its tile's corner, clear of the clue. */
.board:not(.using-statues) .statue .motion { translate: none; transform: translate(-31px, -27px) scale(0.42) }

.pose-bumped .motion { translate: 0 -22px }

@media (prefers-reduced-motion: no-preference) {
  .motion { transition: transform 0.3s }
  .blackout { animation: dip 0.9s }
  .clue, .apparition { animation: appear 0.9s }
  .pose-waiting .motion { animation: set-down 0.18s ease-in }
  .pose-crept .motion { animation: creep 0.9s ease-in-out, waddle 0.3s 3 }
  .pose-bumped .motion { animation: bump 0.9s ease-in-out, waddle 0.3s 3 }
  .pose-frozen .motion { animation: glint 1.2s }
  .put-back .motion { animation: none }
}

@keyframes dip { 15% { opacity: 0.45 } }
@keyframes appear { from { opacity: 0 } }
@keyframes set-down { from { translate: 0 -18px; opacity: 0.3 } }
@keyframes creep { from { translate: 0 100px } }
@keyframes bump { from { translate: 0 0 } 70% { translate: 0 -30px } }
@keyframes waddle { 25% { rotate: -7deg } 75% { rotate: 7deg } }
@keyframes glint { 25% { filter: drop-shadow(0 0 16px var(--frost)) brightness(1.3) } }
