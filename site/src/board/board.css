/* The board is as large as it can be while all of it shows in the window. */
.board {
  width: min(100%, max(20rem, (100dvh - 6.5rem) * var(--aspect)));
  margin-inline: auto;
  overflow: hidden;
  border-radius: 14px;
  background: #13152b;
  box-shadow: 0 0 0 1px var(--edge), 0 24px 60px #0009;
}

svg { display: block; width: 100%; user-select: none; touch-action: pinch-zoom }
