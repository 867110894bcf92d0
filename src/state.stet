// The tank that all connections share, and its clock. A change runs on a draft, so if it panics,
// the tank stays as it was and the other connections carry on.
import shared_state { SharedState }
import tasks
import ./device
import ./device_map { DeviceMap }
import ./switches { Switch }
import ./tank { Tank }
import ./units { tick }

pub shared port Shared = SharedState<State>

pub type State {
  map: Frozen<DeviceMap>,
  tank: Tank,
  switches_on: Set<Switch>,
  last_tick: MonotonicTime,
}
  // The map was checked against this tank's plant, so it can show whatever the tank holds.
  claim @map.is_for(@tank.plant)

  // No switch is stale: one whose reading is at or past a mark shows it.
  claim every switch in @map.bits.switches {
    if switch.verdict(@tank) is some(is_on) { @switches_on.has(switch) == is_on }
  }

fn State.new(take map: DeviceMap, now: MonotonicTime) -> State {
  claim switches.have_followed(result.map.bits.switches, result.tank, Set(), result.switches_on)

  tank = Tank(map.plant())
  var switches_on = Set<Switch>()
  switches.judge(map.bits.switches, tank, edit switches_on)
  State { tank, switches_on, map: Frozen.of(map), last_tick: now }
}

pub fn new(take map: DeviceMap) -> SharedState<State> {
  shared_state.new(State(map, Clock.monotonic()))
}

fn State.tick(edit self) {
  claim if succeeds { Tank.tick.calls.size == 1 }
  claim switches.have_followed(@map.bits.switches, @tank, old @switches_on, @switches_on)

  // An empty tank raises no alarm for liquid that isn't there, and clears none.
  claim every switch in @map.bits.switches {
    if @tank.liquid.litres == 0 and switch.reading is :concentration {
      @switches_on.has(switch) == (old @switches_on).has(switch)
    }
  }

  @tank.tick()
  switches.judge(@map.bits.switches, @tank, edit @switches_on)
}

// Runs every tick that's due, so the tank and its switches do the same however often they're asked.
fn State.catch_up(edit self, now: MonotonicTime) {
  claim now - @last_tick < 100ms
  claim @last_tick == old @last_tick or @last_tick <= now
  claim if succeeds {
    (@last_tick - old @last_tick).micros() == 100_000 * Tank.tick.calls.size
  }

  claim if @last_tick == old @last_tick { @switches_on == old @switches_on }

  while now - @last_tick >= tick {
    @tick()
    @last_tick += tick
  }
}

fn State.answer(edit self, body: [u8], now: MonotonicTime) -> List<u8> {
  require not body.is_empty()
  claim never panics
  claim before device.answer(_, _, _, _) { State.catch_up called }

  // The tank has caught up with this very reading of the clock, and the reply is the device's.
  claim now - @last_tick < 100ms
  claim @last_tick == old @last_tick or @last_tick <= now
  claim device.answer returned result

  // The reply shows the switches as the last tick left them, and a request moves none by itself.
  claim device.answer(switches_on: @switches_on) called
  claim if @last_tick == old @last_tick { @switches_on == old @switches_on }

  @catch_up(now)
  device.answer(@map, edit @tank, @switches_on, body)
}

// The whole request is one change, so no tick and no other caller can come between its registers
// or bits.
pub fn answer(body: [u8]) -> List<u8> {
  require not body.is_empty()
  claim shared_state.change.calls.size <= 1

  shared_state.change(Shared, (state, _) => state.answer(body, Clock.monotonic()))
}

// Without this, the first caller after a quiet week would wait for a week's ticks.
pub fn keep_time() {
  while tasks.sleep(1s) is :woke {
    shared_state.change(Shared, (state, _) => state.catch_up(Clock.monotonic()))
  }
}
