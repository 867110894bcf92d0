# Reviews

## 2027-01-06, at 366ee0a
Two small bugs. I saw no panic, no write that was half done, no value from two instants, and no heater on while uncovered. Requests and replies are in hex, without the header.

### Bugs
**1. Writing back the heater's own reading can count as turning it up.**
- Input: the sample map, from 201 litres, with `"on": 33.4` on the heater's coil. Send `05 0004 FF00`. Then `03 0002 0004` reads `0000 0000 4205 999A`, whose last two words are 33.4 as a `float32`. Write that block back with only the drain changed: `10 0002 0004 08 03E8 0000 4205 999A`.
- Right answer: `10 0002 0004`. NOTES.md says that a write which opens the drain under a running heater is accepted if it leaves the heater as it is.
- What it did: `90 04`, and the drain stayed shut. The same write is accepted if the heater was set to 33.4 through its register, though the block reads the same.
- It's rare, and errs on the safe side: the tank has to be within one tick's drain of `covered_litres`. From 202 litres the write is accepted.

**2. A `reset` entry is refused for a reason that's given nowhere.**
- Input: the sample map, with `"type": "int16"` on holding register 6.
- Right answer: by README.md it loads. An `int16` shows 0 to 7, only `trips` is said to need a plain `uint16`, and "an entry is refused only for a reason that's given above or in NOTES.md" is called proved.
- What it did: it exited with 2, saying that `reset` must be a `uint16` with no scale or offset. That's a fair rule, so the next commit adds it to README.md, and nothing is left to fix.

### For the owner to decide
- **Should a block be allowed to cut a two-register value?** This is the open question in NOTES.md. With `fill_gaps`, the sample map polls cleanly in blocks of 8, 10 or 16, but some blocks of 2 to 6 get exception 2, such as `04 0000 0004`. Add a `float32` at input register 9, and both `04 0000 000A` and `04 000A 000A` fail, so every tag in them goes bad. Nothing warns of it at the start.
- **Should writing back a register leave its control alone, as writing back a coil does?** It doesn't if a coil's `on` is finer than the register. With `"on": 12.5` and a scale of 1, the register reads 13, and writing that back opens the valve to 13%. With `"on": 0.04` and the sample's scale of 10, it reads 0, and writing that back shuts the valve. So a screen that writes a whole block can move a control that nobody touched.
- **Should something check that an idle tank is ticked?** README.md says that nothing does. The built server does work while it's idle, so this is only a risk for a later change.

I also tried the roundings that README.md and NOTES.md name, and they're as described. One of them can be seen on the sample map: a value that scales to exactly a half may round either way, so 2.85 litres reads as a level of 28, for 28.5.

### What I tried, and found nothing
- **Requests:** 600,000 random ones on 400 random maps, against a model written from README.md, with the valves' flows at 0. They covered every function, type and word order, gaps, the last addresses, NaN, malformed bodies, and tanks on each mark.
- **The moving tank:** blending, heating and the probe against a separate calculation, latching each trip and trying to reset it, a process stopped for 15 seconds, and a restart on the same port.
- **Connections:** all 65,536 transaction ids as a first frame, split frames that look like HTTP or TLS, a good frame followed by junk, a half-closed socket, 300,000 pipelined reads beside another caller, 900 open connections, and the minute of silence. Memory stayed under 5 MB through 275,000 requests to a map with 1,000 inlets and 1,000 switches.
- **Map files:** about 100 odd or broken ones, with repeated and misspelled keys, nulls, exponents, odd inlet names, a byte order mark, a file cut short or given twice over, and a link. One of 48 MB with every address in use loaded in under a second.

### What's called proved
In a scratch copy, each of these slips left the claims of the changed function or file proved. None is in the program. The next commit corrects README.md for them.
- `State.answer` sets `last_tick` to now after catching up. A tank that's polled more often than every 100 ms would then never move.
- `State.answer` hands `device.answer` a copy of the tank. Every write would be acknowledged and then lost.
- `Encoding.can_show` refuses every `float32`, or `Format.can_hold` stops a `uint16` at 255. Sound maps would be refused.

README.md also says that a write that "isn't acknowledged" changes nothing. That's true of one that gets an exception. A write whose caller hangs up before the reply does take effect.

## 2027-01-06, a second review, at 904b945
One small bug. I looked where the review above didn't: requests to a moving tank, an empty tank, long pauses, troublesome callers and the command line. The code hasn't changed since, so that review's first bug is still open.

### Bugs
**1. A tank that has just been emptied goes on getting stronger and warmer.**
- Input: the sample map as it is. Open the brine with `06 0001 03E8`. Two seconds later, shut it and open the drain with `10 0001 0002 04 0000 03E8`. A second later, shut the drain with `06 0002 0000`. Then poll `04 0000 0008`.
- Right answer: the concentration holds still, and the temperature moves toward 20 °C. NOTES.md says that "an empty tank keeps showing its last concentration, and its temperature drifts to the room's".
- What it did: with 0 litres and every valve shut, the concentration read 1.2%, then 10.2% after 30 seconds, and 15.6% after a minute. The temperature moved away from the room's, from 20.2 to 23.2 °C. A switch on `concentration` with `"on_at": 10` came on in the empty tank. With the stirrer at full speed, it read 23.2% after 10 seconds.
- It happens if the tank is emptied before the readings have caught up with the blend. If the owner wants README.md's lag to go on in an empty tank, then it's the line in NOTES.md that's wrong.

### For the owner to decide
Each of these follows from a rule in NOTES.md, and could mislead someone who's trying a screen.
- **Should a float that's too small to keep be refused?** It's acknowledged, and taken as 0. That's what a round number becomes if a screen has the wrong word order. From 850 litres with the heater at 100%, `10 0004 0002 04 0000 4248`, which is 50 with its words swapped, is acknowledged and turns the heater off. So is `999A 4205`, which is 33.4 swapped, though that's a number just below 0. In an empty tank they're acknowledged too, so the screen seems to have got past the interlock.
- **Should a scale that leaves a register only two values be refused?** `level` as a `uint16` with `"scale": 0.01` loads with no warning, and reads 0 at 49% full. So does `volume` with 0.001. It's an easy slip for someone whose screen gives scales the other way round, as value = register × scale.
- **Should a tank whose drain outruns its inlets read as empty?** On the sample map, `0F 0000 0003 01 05` opens 600 litres a minute in and 900 out. The tank then holds 1 litre, so an "empty" switch on `volume`, with `"on_at": 0` and `"off_at": 0.5`, reads 0.
- **Is an overheat trip at a reading 25 degrees below its mark wanted?** On the sample map from 200 litres, `05 0004 FF00` with no stirrer trips after 139 seconds. The temperature reads 59.9 °C, against a mark of 85, so a screen's warning at 80 wouldn't come first.

### What I tried, and found nothing
- **Requests to a moving tank:** 120 random plants with 60 switches each, run in real time against a model that kept step with each tick. That made about 36,000 ticks, 20,000 writes of registers and coils, 700 trips and 19,000 changes of a switch. One run differed, from my model's own rounding, and agreed once I'd mended that.
- **A long pause:** a process with 1,000 open inlets and 1,000 switches, stopped for seven minutes. It answered a waiting request in 0.3 seconds, and had lost no liquid.
- **Callers:** one that sent 240,000 requests before it read a reply, 20,000 that hung up partway through a write, 40,000 pipelined reads of 2,000 switches and lamps beside other callers, more silent callers than there were file descriptors, a write whose data looks like HTTP, and junk while nobody read the log.
- **Starting and stopping:** IPv6, a host name, a port in use, bad options, a map from a pipe or with an odd name, a folder for a map, a map overwritten while in use, values at and past the limits on `plant`, and SIGINT in the middle of a frame.
