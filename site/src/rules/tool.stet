// What a tap or a drag on the board works on. Each tool has its own pieces.

pub table Tool | label: Str {
  statues      | "Statues"
  ghosts       | "Ghosts"
  escape       | "Escape"
}
