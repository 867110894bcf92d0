import ./samples { plant_holding, sample_map, tank_holding }
import ./units { Amount, Fine }
import ./wire { float_of, float_words, join_words, reply_words, word_bytes }

test "any request gets its own function back, or an exception" (
  function: u8,
  address: u8,
  rest: List<u8>,
) {
  var tank = tank_holding(100)
  for code in [function, 1, 2, 3, 4, 5, 6, 15, 16] {
    reply = answer(sample_map(), edit tank, Set(), concat([[code, 0, address], rest]))
    expect reply[0] == code or (reply[0] == (code | 0x80) and reply.size == 2)
  }
}

// Each starts near the sample's entries, which are at both ends of the addresses.
fn requests_near_entries() -> List<List<u8>> {
  var requests = List<List<u8>>()
  for address in -3..11 {
    start = u16.wrap(address).be_bytes()
    for count in u8(1)..=11 {
      for function in u8(1)..=4 { requests.push(concat([[function], start, [0, count]])) }
      bytes = count.ceil_div(8)
      requests.push(concat([[15], start, [0, count, bytes], List.filled(bytes, count)]))
      words = List.filled_by(2 * count, i => if i == 1 { count } else { 0 })
      requests.push(concat([[16], start, [0, count, 2 * count], words]))
    }

    for function in u8(5)..=6 { requests.push(concat([[function], start, [0, 0]])) }
  }

  requests
}

test "`fill_gaps` changes nothing but reads that got exception 2" {
  map = sample_map()
  filled_map = sample_map(fills_gaps: true)
  var tank = tank_holding(Amount(1) * each(0, 100, 900))
  var filled_tank = copy tank
  for request in requests_near_entries() {
    reply = answer(map, edit tank, Set(), request)
    filled_reply = answer(filled_map, edit filled_tank, Set(), request)
    if reply is not [0x81..=0x84, 2] { expect filled_reply == reply }
    expect filled_tank == tank
    tank.tick()
    filled_tank.tick()
  }
}

table Opening | percent: u16 {
  shut        | 0
  half        | 50
  full        | 100
}

type TripBits = u16 where it <= 7

data Write { water: Opening, brine: Opening, drain: Opening, heater: Opening, reset: TripBits }
type Speed = u8 where it <= 100

// A write of `count` coils from `start`, cut short at the last of the eight that can be written.
data Press { start: Int where 0 <= it <= 7, count: Int where 1 <= it <= 8, bits: u8 }

data Step { write: Write, stirrer: Speed, presses: List<Press>, ticks: u8 }

// The sample plant, written from README.md and NOTES.md alone. Its litres are halves, which floats
// hold exactly.
data Model {
  litres: F64,
  celsius: F64 = 20,
  concentration: F64 = 0,
  probe_celsius: F64 = 20,
  probe_concentration: F64 = 0,
  water: F64 = 0,
  brine: F64 = 0,
  drain: F64 = 0,
  heater: F64 = 0,
  stirrer: F64 = 0,
  trips: u16 = 0,
  is_high: Bool = false,
  is_low: Bool = false,
}

fn share(opening: Opening) -> F64 { F64(opening.percent) / 100 }

fn Model.accepts(edit self, write: Write) -> Bool {
  (water, brine) = (share(write.water), share(write.brine))
  (drain, heater) = (share(write.drain), share(write.heater))
  cleared = @trips & write.reset
  left = @trips & ~write.reset
  if (cleared & 1) != 0 and @litres >= 900 { return false }
  if (cleared & 2) != 0 and @litres < 100 { return false }
  if (cleared & 4) != 0 and @celsius >= 80 { return false }
  if (left & 1) != 0 and water + brine > 0 { return false }
  if (left & 6) != 0 and heater > 0 { return false }
  if heater > @heater and (@litres < 100 or @litres + water + brine - drain < 100) { return false }
  self = Model { ..self, water, brine, drain, heater, trips: left }
  true
}

fn opening(share: F64) -> Opening {
  if share == 0 { :shut } else if share == 1 { :full } else { :half }
}

// The write that would leave everything as it is.
fn Model.as_it_is(self) -> Write {
  Write {
    water: opening(@water),
    brine: opening(@brine),
    drain: opening(@drain),
    heater: opening(@heater),
    reset: 0,
  }
}

fn Press.covered(self) -> u8 { u8(min(@count, 8 - @start)) }

fn Model.accepts_press(edit self, press: Press) -> Bool {
  var write = @as_it_is(), stirrer = @stirrer
  for i in 0..press.covered() {
    is_one = ((press.bits >> i) & 1) == 1
    match (press.start + i, is_one) {
      (0, false) => write.water = :shut
      (1, false) => write.brine = :shut
      (2, false) => write.drain = :shut
      (3, false) => stirrer = 0
      (4, false) => write.heater = :shut
      (0, true) if @water == 0 => write.water = :full
      (1, true) if @brine == 0 => write.brine = :half
      (2, true) if @drain == 0 => write.drain = :full
      (3, true) if @stirrer == 0 => stirrer = 1
      (4, true) if @heater == 0 => write.heater = :half
      (5, true) => write.reset |= 1
      (6, true) => write.reset |= 2
      (7, true) => write.reset |= 4
      else => {}
    }
  }

  if not @accepts(write) { return false }
  @stirrer = stirrer
  true
}

fn Model.would_accept(self, write: Write) -> Bool {
  var trial = self
  trial.accepts(write)
}

fn Model.judge_switches(edit self) {
  if @litres >= 110 { @is_high = true }
  if @litres <= 50 { @is_high = false }
  if @litres <= 1 { @is_low = true }
  if @litres >= 150 { @is_low = false }
}

fn Model.coils(self) -> List<Bool> {
  [@water > 0, @brine > 0, @drain > 0, @stirrer > 0, @heater > 0, false, false, false]
}

fn Model.discrete_inputs(self) -> List<Bool> {
  [
    (@trips & 1) != 0,
    (@trips & 2) != 0,
    (@trips & 4) != 0,
    @litres >= 900,
    @litres < 100,
    @celsius >= 80,
    @would_accept(Write { ..@as_it_is(), heater: :full }),
    @would_accept(Write { ..@as_it_is(), brine: :full }),
    @is_high,
    @is_low,
  ]
}

fn Model.tick(edit self) {
  kept = if @litres > @drain { @litres - @drain } else { 0.0 }
  @litres = kept + @water + @brine
  if @litres > 0 {
    @celsius = (kept * @celsius + @water * 20 + @brine * 60) / @litres
    @concentration = (kept * @concentration + @brine * 20) / @litres
  }

  @celsius += (20 - @celsius) * 0.1 / 3600
  if @heater > 0 and @litres < 100 {
    @trips |= 2
    @heater = 0
  }

  if @heater > 0 { @celsius += @heater * 418.6 * 0.1 / (4.186 * @litres) }
  if @celsius >= 80 {
    @trips |= 4
    @heater = 0
  }

  if @litres >= 900 {
    @trips |= 1
    @water = 0
    @brine = 0
  }

  if @litres == 0 {
    @probe_celsius += (20 - @probe_celsius) * 0.1 / 3600
  } else {
    per_second = (1 - @stirrer) / 60 + @stirrer / 3
    @probe_celsius += (@celsius - @probe_celsius) * 0.1 * per_second
    @probe_concentration += (@concentration - @probe_concentration) * 0.1 * per_second
  }

  @judge_switches()
}

fn Write.request(self) -> List<u8> {
  drain = u32(@drain.percent) * 1000
  words = [
    @water.percent,
    @brine.percent * 10,
    u16.wrap(drain),
    u16(drain >> 16),
    @heater.percent,
    @reset,
  ]
  concat([[16, 0, 0, 0, 6, 12], word_bytes(words)])
}

fn bits(reply: [u8], count: Size) -> List<Bool> {
  List.filled_by(count, i => ((reply[2 + i / 8] >> (i % 8)) & 1) == 1)
}

// Each start is near one of the marks.
table Start | litres: Int | celsius: Int {
  empty     | 0           | 20
  covered   | 100         | 20
  hot       | 150         | 79
  high      | 899         | 20
}

test "the registers and bits agree with a plain model" (start: Start, steps: List<Step>) {
  map = sample_map()
  var plant = plant_holding(Amount(1) * start.litres)
  plant.start.celsius = Fine(1) * start.celsius
  var tank = Tank(plant)
  var model = Model {
    litres: F64(start.litres),
    celsius: F64(start.celsius),
    probe_celsius: F64(start.celsius),
  }

  var on = Set<Switch>()
  switches.judge(map.bits.switches, tank, edit on)
  model.judge_switches()

  for step in steps {
    expected: List<u8> = if model.accepts(step.write) { [16, 0, 0, 0, 6] } else { [0x90, 4] }
    expect answer(map, edit tank, on, step.write.request()) == expected

    // The stirrer's registers are apart from the rest, and no interlock holds it off.
    stir = concat([[16, 0xFF, 0xFE, 0, 2, 4], word_bytes(float_words(F32(step.stirrer)))])
    expect answer(map, edit tank, on, stir) == [16, 0xFF, 0xFE, 0, 2]
    model.stirrer = F64(step.stirrer) / 100

    for press in step.presses {
      request: List<u8> = [15, 0, u8(press.start), 0, press.covered(), 1, press.bits]
      reply: List<u8> = if model.accepts_press(press) { request[..5] } else { [0x8F, 4] }
      expect answer(map, edit tank, on, request) == reply
    }

    expect bits(answer(map, edit tank, on, [2, 0, 0, 0, 10]), 10) == model.discrete_inputs()
    for _ in 0..step.ticks {
      tank.tick()
      switches.judge(map.bits.switches, tank, edit on)
      model.tick()
    }

    expect bits(answer(map, edit tank, on, [1, 0, 0, 0, 8]), 8) == model.coils()
    expect bits(answer(map, edit tank, on, [2, 0, 0, 0, 10]), 10) == model.discrete_inputs()

    inputs = reply_words(answer(map, edit tank, on, [4, 0, 0, 0, 7]))
    expect F64(inputs[0]) == model.litres * 10
    expect F64(join_words(inputs[1], inputs[2])) == model.litres * 1000
    expect float_of(inputs[3], inputs[4]).is_near(model.probe_celsius, 1e-4)
    expect F64(inputs[5]).is_near(model.probe_concentration, 0.5001)
    expect F64(inputs[6]) == model.heater * 100

    holding = reply_words(answer(map, edit tank, on, [3, 0, 0, 0, 7]))
    expect F64(holding[0]) == model.water * 100 and F64(holding[1]) == model.brine * 1000
    expect reply_words(answer(map, edit tank, on, [3, 0xFF, 0xFE, 0, 2]))
      == float_words(F32(model.stirrer * 100))
    expect holding[5] == 0 and holding[6] == model.trips
  }
}
