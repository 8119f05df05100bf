import random { Rng }

// The same moment in a game with another number, which agrees only in what the player has seen.
// It has nothing to take back, since that would lead to the first game.
pub fn twin_of(state: App, workshop_number: Int, edit rng: Rng) -> App {
  App { ..state, workshop_number, game: game.twin_of(state.game, edit rng), earlier: none }
}
