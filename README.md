# Mixing tank

This server plays a mixing tank over Modbus TCP, so that people who build control screens have a plant to try them on. Callers work its inlet valves, stirrer, heater and drain, and read its level, temperature, concentration and trips while the liquids blend in real time. A map file describes the tank, and says which register or bit is tied to what.

## Running it
Build the server, and start it on the sample map:

    stet build
    tmp/main --listen 127.0.0.1:5020 --map maps/brine.json

It prints `listening on 127.0.0.1:5020`, and runs until you press Ctrl-C. Leave it running, and point your screen at that address. Or run this script with Python 3 in a second terminal. It opens both inlets, starts the stirrer, and reads the tank three seconds later.

```python
import socket, struct, time
tank = socket.create_connection(("127.0.0.1", 5020))

def ask(body):
    tank.sendall(struct.pack(">HHHB", 1, 0, len(body) + 1, 1) + body)
    return tank.recv(260)[7:]

# Write holding registers 0 to 3: the water, brine, drain and stirrer, in tenths of a percent.
ask(struct.pack(">BHHB4H", 16, 0, 4, 8, 1000, 1000, 0, 1000))
time.sleep(3)

# Read input registers 0 to 4: the level, the volume and the temperature.
level, millilitres, celsius = struct.unpack(">HIf", ask(struct.pack(">BHH", 4, 0, 5))[2:])
print(level / 100, "%", millilitres / 1000, "litres", round(celsius, 1), "°C")
```

On a server that has just started, it prints this, or a little more liquid if an extra tick of 100 ms slips in:

    4.5 % 45.0 litres 18.9 °C

The inlets stay open after the script ends, until the high-level trip shuts them at 950 litres. Nothing is saved, so restart the server to begin again. Modbus has no sign-in, so anyone who can reach the port can work the tank.

## The map file
The map file is JSON, and the easiest way to write one is to copy [maps/brine.json](maps/brine.json). If something in it is wrong, the server says why and exits with 2.

### The plant
`plant` describes the equipment, and needs all of these fields:

| Field | Meaning |
|-|-|
| `capacity_litres` | The most that the tank can hold |
| `high_level_litres` | The volume that trips the inlets, which can't be more than the capacity |
| `room_celsius` | The temperature that the tank drifts toward |
| `start` | The `litres`, `celsius` and `concentration` of the liquid at the start, which has to fit in the tank |
| `inlets` | A list of up to 1,000 inlets. Each has a `name` of its own, a `flow`, and the `celsius` and `concentration` of its liquid |
| `drain_flow` | The drain's flow |
| `heater.kilowatts` | The heater's full power, up to 100,000 |
| `heater.covered_litres` | The least volume that covers the heater, which is at least 0.001 and below `high_level_litres` |
| `heater.trip_celsius` | The temperature that trips the heater |

Volumes are in litres, and a flow is the litres a minute through a fully open valve. Both run from 0 to a million. Temperatures are in °C and concentrations in percent, and both run from 0 to 100.

### Registers
`holding` and `input` list the registers. Each entry has these fields:

| Field | Meaning |
|-|-|
| `address` | Its first register as it's numbered on the wire, from 0 to 65535 |
| `point` | What it's tied to, from the next table |
| `type` | `uint16` or `int16`, or in two registers `uint32`, `int32` or `float32` |
| `scale`, `offset` | The register holds value × scale + offset, rounded. They're 1 and 0 if left out |
| `word_order` | `high_first`, which is the default, or `low_first` |

| Point | Value | Writable in `holding` |
|-|-|-|
| `inlet.NAME`, `drain` | The valve's opening, 0 to 100% | yes |
| `stirrer`, `heater` | Speed or power, 0 to 100% | yes |
| `level`, `volume` | Percent of the capacity, and litres | no |
| `temperature`, `concentration` | °C and percent, at the probe | no |
| `trips` | A bit for each latched trip, in a plain `uint16` | no |
| `reset` | Write the bits of the trips to reset, in a plain `uint16`. It reads as 0 | yes |

The server exits with 2, and says why, if an entry names no point, overlaps another or runs past 65535, if a type and scale can't show a point's whole range, or if two holding entries write the same point.

### Buttons and lamps
`coils` and `discrete` list the bits, and either may be left out. Each list has its own addresses, from 0 to 65535. An entry has an `address` and a `point` from this table, where T is `high_level`, `dry_heater` or `overheat`, and C is `inlet.NAME`, `drain`, `stirrer` or `heater`.

| Point | Reads 1 when | Writable in `coils` |
|-|-|-|
| C | It's above 0 | yes |
| `reset.T` | Never | yes |
| `trip.T` | T is latched | no |
| `cause.T` | T's mark is passed, as a reset judges it, whether or not T is latched | no |
| `ready.C` | Writing 100% to C alone would be accepted now | no |
| `level`, `volume`, `temperature`, `concentration` | The entry's switch is on | no |

Writing 0 to a control's coil sets it to 0. Writing 1 sets it to the entry's `on`, a percent above 0 and up to 100, which is 100 if left out. But a control that's already above 0 keeps its setting, so writing back what was read changes nothing. Writing 1 to `reset.T` resets T, and 0 does nothing.

An entry for a reading is a switch, and gives `on_at` and `off_at`: two different values within that reading's range. If `on_at` is the higher, the switch turns on at or above it, and off at or below `off_at`. If it's the lower, the switch turns on at or below it, and off at or above `off_at`. In between, it stays as it was. It starts off, and is judged at the start and after every tick, by the value that registers show before scaling. There can be up to 1,000 switches.

The server exits with 2, and says which entry and why, if a point is unknown, two entries in a list share an address, two coils write the same point, or `reset.T` is in `discrete`. It does so too if `on`, `on_at` or `off_at` is out of range or on an entry that has no use for it, if a switch lacks a mark or has equal ones, or if there are too many switches. A coil and a holding register may write the same point.

### Polling in blocks
A read that takes in an unused address gets exception 2. For a driver that polls in blocks of a set size, put `"fill_gaps": true` at the map's top level, beside `plant`. It's false if left out, and anything but `true` or `false` makes the server exit with 2.

With it on, an address that no entry of that list uses reads as 0, by functions 1 to 4. That goes for gaps before, between and after the entries, and for a list that's empty or left out. These still get exception 2:
- a read that runs past 65535
- a read that starts or ends in the middle of a two-register value, so keep those off the edges of your driver's blocks
- a write that covers an unused address, even if it writes 0 there

## The tank
The tank moves in ticks of 100 ms. In each, the drain runs, the inlets blend in by volume, the room draws heat off with a time constant of an hour, and the heater warms the liquid as if it were water. The probe lags behind the blend, with a time constant of a minute in still liquid and 3 seconds at the stirrer's full speed.

In a tick that ends with exactly 0 litres, the concentration that's shown stays as it was. The temperature that's shown moves toward the room's, with the room's time constant, whatever the stirrer does. Once there's liquid again, both go on from where they stand, with the usual lag.

| Trip | Bit | Latches when | Sets to 0 |
|-|-|-|-|
| High level | 1 | The volume reaches `high_level_litres` | Every inlet |
| Dry heater | 2 | The volume falls below `covered_litres` with the heater on | The heater |
| Overheat | 4 | The liquid reaches `trip_celsius` | The heater |

## Requests
Functions 3 and 4 read registers, and 6 and 16 write them. Functions 1 and 2 read 1 to 2,000 bits, 5 writes one coil with FF00 or 0000, and 15 writes 1 to 1,968. Spare bits in a last byte are 0 in a reply, and ignored in a write. A request that gets an exception has changed nothing.

| Exception | Why |
|-|-|
| 1 | It's some other function |
| 2 | It runs past 65535, covers half of a two-register value, or writes a read-only point. Or it covers an unused address, and isn't a read with `fill_gaps` on |
| 3 | It's malformed, or a value is out of range |
| 4 | It turns the heater on or up when that's uncovered or will be by the next tick, turns on what a trip holds off, or resets a trip whose mark is still passed |

### What a write means
A write is judged as a whole, so one write can reset a trip and restart what it stopped.

Writing back what a control's holding entry reads now leaves that control exactly as it is, and the interlocks judge it as unchanged. So a valve at 12.5% that reads as 13 stays at 12.5% when a screen writes back its block. There's one limit: writing what 0 or 100% reads as means exactly that, even if the scaling rounds it. A valve at 0.04% that reads as 0 is shut by writing 0, and one at 99.96% that reads as 100% is opened fully.

Controls are kept to a billionth of a percent. A `float32` that would be kept as 0%, though it isn't the number that 0% reads as, is out of range and gets exception 3. That goes for either sign, and 0 and -0 are one number. With no scale or offset, this catches every whole percent from 1 to 100 that's sent with its words swapped, such as `0000 4248` for 50. It doesn't catch every swapped float, since some are other settings that are in range.

## What's proved, and what's only tested
`stet prove` checks the proofs, and `stet test --scripts` runs the tests. The proofs hold for any map and any state of the tank, and take one request or one tick at a time.

### The three promises
These are proved, from the bytes of a request to those of its reply.

1. **A write takes effect completely, or changes nothing.** One that gets an exception changes nothing. Any other sets each control that it covers to the value asked for, resets just the trips that it names, and changes nothing else.
2. **A value in two registers is always read from one instant.** A read never covers half of a value, and all of its words or bits show one state of the tank.
3. **The heater is refused whenever the level would leave it uncovered.** No write can turn it on or up when it's uncovered, or will be by the next tick. It's never on while it's uncovered, even if the level falls later.

That callers who act at once take turns rests on Stet's shared state, and is only tested.

### What else is proved
- **Replies.** A request gets an exception just when the table of exceptions says so, and gets that one. Coils and registers meet the same interlocks, and working out a reply never panics. A frame is accepted just if its protocol id and length are right, and its reply has the same transaction and unit ids.
- **Reads.** Each register and bit shows its own point as the tables above say, and spare bits are 0. The scaling is done in 64-bit floats, so a value that scales to exactly a half may round either way. `fill_gaps` makes unused addresses read as 0, and changes no write, nor any read that succeeds without it.
- **Writing back.** Writing back what writable coils read now is accepted, and changes nothing. Writing back what a control's registers read now leaves it as it is, and doesn't count as turning the heater up, unless they read as 0 or 100%. A write of registers that's carried out sets a control to 0 just if it sends the number that 0% reads as.
- **The map.** A map that loads has just the rows of its file, and fills gaps just if the file says so. No entries overlap, no point is written by two coils or by two holding entries, and every value that a point can take fits its registers. Every `on` and every mark is in range and has a use, and there are at most 1,000 switches. An entry is refused only for a reason that's given above or in NOTES.md.
- **Trips and switches.** A trip latches just when the table of trips says, and keeps off what it shut off. Time resets no trip, and moves no other control. Every switch is judged by its marks at the start and after each tick, and a request that finds no tick due moves none.
- **The liquid.** Each tick changes the volume by just what the valves pass, as far as there's liquid and room, so the tank never overflows. What a valve passes is rounded to a billionth of a litre. Each inlet blends in by volume, and the blend lies within the range of what was in the tank and what the open inlets bring. The room, the heater and the probe move at the rates above, in an empty tank too. Each inlet's blending, and each of those moves, is right to 16 decimal places in each tick.
- **The clock.** Before each request is answered, the tank runs one tick for each 100 ms that's due.

### What's only tested
- The map file's JSON is read correctly, and a file of sound entries loads as a whole. The limits on `plant` are checked at run time, as the file is read.
- A type and scale are refused only if they can't show a point's range.
- What a write changes is kept for the next request.
- The tank keeps to real time and loses none of it, whether it's polled often or left idle.
- A switch comes out the same over a whole run, however often it's read.
- The rounding of temperatures and concentrations doesn't add up as the ticks go by.
- Frames are read from the socket, each reply is sent, and a minute of silence closes a connection.

The tests compare the tank, its registers and its bits with a plain model. They also run the built server on the largest map with 100 callers, poll every address of a map with gaps, and have 100 callers write back 1,000 inlets.

Nothing checks that `main` starts the task which ticks an idle tank. Without it, the first reply after a long quiet would be slow, and with hundreds of inlets the tank could fall too far behind to answer.
