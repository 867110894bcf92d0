// The tank that all connections share, and its clock. A change runs on a draft, so if it panics,
// the tank stays as it was and the other connections carry on.
import shared_state { SharedState }
import tasks
import ./device
import ./plant { Plant }
import ./register_map { RegisterMap }
import ./tank { Tank }
import ./units { tick }

pub shared port Shared = SharedState<State>

pub type State { tank: Tank, last_tick: MonotonicTime }

pub fn new(take plant: Plant) -> SharedState<State> {
  shared_state.new(State { tank: Tank(plant), last_tick: Clock.monotonic() })
}

// Runs every tick that's due, so the tank does the same however often it's asked.
fn State.catch_up(edit self, now: MonotonicTime) {
  while now - @last_tick >= tick {
    @tank.tick()
    @last_tick += tick
  }
}

// The whole request is one change, so no tick and no other caller can come between its registers.
pub fn answer(map: RegisterMap, body: [u8]) -> List<u8> {
  require not body.is_empty()

  shared_state.change(Shared, (state, _) => {
    state.catch_up(Clock.monotonic())
    device.answer(map, edit state.tank, body)
  })
}

// Without this, the first caller after a quiet week would wait for a week's ticks.
pub fn keep_time() {
  while tasks.sleep(1s) is :woke {
    shared_state.change(Shared, (state, _) => state.catch_up(Clock.monotonic()))
  }
}
