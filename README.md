# Mixing tank

A Modbus TCP server that plays a mixing tank, for trying control screens on. A map file describes the tank, and ties its valves, stirrer, heater and readings to registers.

    stet build
    tmp/main --listen 127.0.0.1:5020 --map maps/brine.json

This opens both inlets of that tank, starts the stirrer, and reads it three seconds later:

```python
import socket, struct, time
tank = socket.create_connection(("127.0.0.1", 5020))

def ask(body):
    tank.sendall(struct.pack(">HHHB", 1, 0, len(body) + 1, 1) + body)
    return tank.recv(260)[7:]

ask(struct.pack(">BHHB4H", 16, 0, 4, 8, 1000, 1000, 0, 1000))
time.sleep(3)
level, millilitres, celsius = struct.unpack(">HIf", ask(struct.pack(">BHH", 4, 0, 5))[2:])
print(level / 100, "%", millilitres / 1000, "litres", round(celsius, 1), "°C")
```

Modbus has no sign-in, so anyone who can reach the port can work the tank. Nothing is saved.

## The map file
Start from [maps/brine.json](maps/brine.json). Under `plant`, volumes are in litres (up to a million), flows in litres a minute through a fully open valve, temperatures in °C from 0 to 100, and concentrations in percent. There can be up to 1,000 inlets.

`holding` and `input` list the registers. Each entry has these fields:

| Field | Meaning |
|-|-|
| `address` | Its first register as it's numbered on the wire, from 0 to 65535 |
| `point` | What it's tied to, from the next table |
| `type` | `uint16` or `int16`, or in two registers `uint32`, `int32` or `float32` |
| `scale`, `offset` | The register holds value × scale + offset, rounded. They're 1 and 0 if left out |
| `word_order` | `high_first`, which is the default, or `low_first` |

| Point | Value | Writable in `holding` |
|-|-|-|
| `inlet.NAME`, `drain` | The valve's opening, 0 to 100% | yes |
| `stirrer`, `heater` | Speed or power, 0 to 100% | yes |
| `level`, `volume` | Percent of the capacity, and litres | no |
| `temperature`, `concentration` | °C and percent, at the probe | no |
| `trips` | A bit for each latched trip, in a plain `uint16` | no |
| `reset` | Write the bits of the trips to reset. It reads as 0 | yes |

The server exits with 2, and says why, if entries overlap, if a type and scale can't show a point's whole range, or if two holding entries write the same point.

## The tank
It moves in ticks of 100 ms. In each, the drain runs, the inlets blend in by volume, the room draws heat off with a time constant of an hour, and the heater warms the liquid as if it were water. The probe lags behind the blend, with a time constant of a minute in still liquid and 3 seconds at the stirrer's full speed.

| Trip | Bit | Latches when | Sets to 0 |
|-|-|-|-|
| High level | 1 | The volume reaches `high_level_litres` | Every inlet |
| Dry heater | 2 | The volume falls below `covered_litres` with the heater on | The heater |
| Overheat | 4 | The liquid reaches `trip_celsius` | The heater |

## Requests
Functions 3 and 4 read, and 6 and 16 write. A request that gets an exception has changed nothing.

| Exception | Why |
|-|-|
| 1 | It's some other function |
| 2 | It covers an unmapped register or half of a two-register value, or writes a read-only point |
| 3 | It's malformed, or a value is out of range |
| 4 | It turns the heater on or up when that's uncovered or will be by the next tick, turns on what a trip holds off, or resets a trip whose mark is still passed |

A write is judged as a whole, so one write can reset a trip and restart what it stopped.

## What's proved
- A write that isn't acknowledged leaves the tank as it was. One that's accepted gives each control that it covers the value that its words decode to, and moves no other.
- A read covers only whole values, and all of its words encode one state of the tank.
- The heater is never on while it's uncovered. With no trip latched, the tank refuses only to turn the heater on or up when it's uncovered or will be by the next tick.
- The high-level and overheat marks are never reached without their trips, and the heater never goes off by itself without a trip. A latched trip keeps off what it shut off. Time never resets one, and the tank resets just those that it's told to.
- Each tick changes the volume by just what the valves pass, as far as there's liquid and room, and the tank never overflows.
- When two liquids blend, the temperature and concentration lie between theirs.

The rest is only tested: framing and parsing, the checks on the map file, scaling and word order, which reading or trip a register or bit stands for, the sizes of blends, heating and lag, the clock, and that callers who act at once take turns. The tests include a plain model of the tank, and a run of the built server with the largest map and 100 callers.
