import random { Rng }

// A twin of the scene, with nothing to take back, since that would lead to the first game.
pub fn twin_of(state: App, workshop_number: Int, edit rng: Rng) -> App {
  App { ..state, history: History.new(scene.twin_of(state.now(), workshop_number, edit rng)) }
}
