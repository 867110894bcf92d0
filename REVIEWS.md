# Reviews

## 2027-01-06, at 366ee0a
Two small bugs. I saw no panic, no write that was half done, no value from two instants, and no heater on while uncovered. Requests and replies are in hex, without the header.

### Bugs
**1. Writing back the heater's own reading can count as turning it up.**
- Input: the sample map, from 201 litres, with `"on": 33.4` on the heater's coil. Send `05 0004 FF00`. Then `03 0002 0004` reads `0000 0000 4205 999A`, whose last two words are 33.4 as a `float32`. Write that block back with only the drain changed: `10 0002 0004 08 03E8 0000 4205 999A`.
- Right answer: `10 0002 0004`. NOTES.md says that a write which opens the drain under a running heater is accepted if it leaves the heater as it is.
- What it did: `90 04`, and the drain stayed shut. The same write is accepted if the heater was set to 33.4 through its register, though the block reads the same.
- It's rare, and errs on the safe side: the tank has to be within one tick's drain of `covered_litres`. From 202 litres the write is accepted.

**2. A `reset` entry is refused for a reason that's given nowhere.**
- Input: the sample map, with `"type": "int16"` on holding register 6.
- Right answer: by README.md it loads. An `int16` shows 0 to 7, only `trips` is said to need a plain `uint16`, and "an entry is refused only for a reason that's given above or in NOTES.md" is called proved.
- What it did: it exited with 2, saying that `reset` must be a `uint16` with no scale or offset. That's a fair rule, so the next commit adds it to README.md, and nothing is left to fix.

### For the owner to decide
- **Should a block be allowed to cut a two-register value?** This is the open question in NOTES.md. With `fill_gaps`, the sample map polls cleanly in blocks of 8, 10 or 16, but some blocks of 2 to 6 get exception 2, such as `04 0000 0004`. Add a `float32` at input register 9, and both `04 0000 000A` and `04 000A 000A` fail, so every tag in them goes bad. Nothing warns of it at the start.
- **Should writing back a register leave its control alone, as writing back a coil does?** It doesn't if a coil's `on` is finer than the register. With `"on": 12.5` and a scale of 1, the register reads 13, and writing that back opens the valve to 13%. With `"on": 0.04` and the sample's scale of 10, it reads 0, and writing that back shuts the valve. So a screen that writes a whole block can move a control that nobody touched.
- **Should something check that an idle tank is ticked?** README.md says that nothing does. The built server does work while it's idle, so this is only a risk for a later change.

I also tried the roundings that README.md and NOTES.md name, and they're as described. One of them can be seen on the sample map: a value that scales to exactly a half may round either way, so 2.85 litres reads as a level of 28, for 28.5.

### What I tried, and found nothing
- **Requests:** 600,000 random ones on 400 random maps, against a model written from README.md, with the valves' flows at 0. They covered every function, type and word order, gaps, the last addresses, NaN, malformed bodies, and tanks on each mark.
- **The moving tank:** blending, heating and the probe against a separate calculation, latching each trip and trying to reset it, a process stopped for 15 seconds, and a restart on the same port.
- **Connections:** all 65,536 transaction ids as a first frame, split frames that look like HTTP or TLS, a good frame followed by junk, a half-closed socket, 300,000 pipelined reads beside another caller, 900 open connections, and the minute of silence. Memory stayed under 5 MB through 275,000 requests to a map with 1,000 inlets and 1,000 switches.
- **Map files:** about 100 odd or broken ones, with repeated and misspelled keys, nulls, exponents, odd inlet names, a byte order mark, a file cut short or given twice over, and a link. One of 48 MB with every address in use loaded in under a second.

### What's called proved
In a scratch copy, each of these slips left the claims of the changed function or file proved. None is in the program. The next commit corrects README.md for them.
- `State.answer` sets `last_tick` to now after catching up. A tank that's polled more often than every 100 ms would then never move.
- `State.answer` hands `device.answer` a copy of the tank. Every write would be acknowledged and then lost.
- `Encoding.can_show` refuses every `float32`, or `Format.can_hold` stops a `uint16` at 255. Sound maps would be refused.

README.md also says that a write that "isn't acknowledged" changes nothing. That's true of one that gets an exception. A write whose caller hangs up before the reply does take effect.
