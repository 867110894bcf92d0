// The tank that all connections share. A change runs on a draft, so if it panics, the tank stays as
// it was and the other connections carry on.
import shared_state { SharedState }
import ./device
import ./plant { Plant }
import ./register_map { RegisterMap }
import ./tank { Tank }

pub shared port Shared = SharedState<State>

pub type State { tank: Tank }

pub fn new(take plant: Plant) -> SharedState<State> {
  shared_state.new(State { tank: Tank(plant) })
}

// The whole request is one change, so nothing else can come between its registers.
pub fn answer(map: RegisterMap, body: [u8]) -> List<u8> {
  require not body.is_empty()

  shared_state.change(Shared, (state, _) => device.answer(map, edit state.tank, body))
}
