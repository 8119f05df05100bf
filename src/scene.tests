import random { Rng }

// The same moment in a game with another number, which agrees only in what the player has seen.
pub fn twin_of(now: Scene, workshop_number: Int, edit rng: Rng) -> Scene {
  Scene { ..now, workshop_number, game: game.twin_of(now.game, edit rng) }
}
