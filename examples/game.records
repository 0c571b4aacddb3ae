# A small role-playing game's data.

record Item {
  id:    long
  count: u16
}

union Effect {
  amount: int
  target: *Player
}

record Player {
  name:   char[10]
  bag:    Item[8]
  effect: Effect
  health: int
}

saved record SaveGame {
  version: u32
  player:  Player
  check:   u32
}

# Nothing saved holds this, so it's never checked.
record Renderer {
  window: HWND
  player: *Player
}
