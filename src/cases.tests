// The case that many tests play by its keys.
import ./game { Game }
import ./screen { press }
import ./view { App }

// Calm case 7, past the briefing and at ×4. Marigold is the culprit.
pub fn case_7() -> App {
  var app = App { game: Game(7, :calm) }
  _ = press(edit app, " ++")
  app
}

// In `case_7`, these name Marigold, mark where it sped and accuse it. After them, `y` wins.
pub const accuse_marigold = "gLLLLLKKKkkkbgr<<<<<<<<,x\r"
