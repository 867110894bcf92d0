# Notes

## Rules that must always hold
1. My write takes effect completely, or it's refused and changes nothing. Registers and coils meet the same interlocks.
2. All of one reply shows one instant, and a value spread over two registers never comes to me from two.
3. The heater is never on while it's uncovered.
4. A trip stays latched until somebody resets it, and keeps off what it shut off.
5. The tank gains and loses only what its valves let through, and never overflows. A blend is never stronger, weaker, hotter or colder than what went into it.
6. While the tank is empty, its concentration holds still, and its temperature never moves away from the room's.
7. A register means what my map says. A map that can't show a value's whole range is refused at the start.
8. A `ready` lamp is lit just when a write of 100% to its control alone would be accepted.
9. A switch shows the same however often or seldom I read it.
10. `fill_gaps` changes only the reads that would be refused for covering an unused address.
11. Writing back what a control's registers read now leaves it as it is, unless they read as 0 or 100%.
12. A write of registers sets a control to 0 only if I sent the number that 0% reads as.

## Other rules
### Connections
- Every unit id is answered, and they all reach the same tank.
- A frame whose protocol id isn't 0, or whose length isn't 2 to 254, closes the connection with no reply. So does a minute of silence.

### Writes
- If a write is wrong in several ways, its form is judged first, then its addresses, then its values, and then the interlocks.
- A write that opens the drain under a running heater is accepted if it leaves the heater as it is or turns it down, even if the heater trips in the next tick. A write that turns the heater on or up is judged with the valves as that same write leaves them.
- With the heater at part power and about to be uncovered, `ready.heater` is out, though writing 1 to its coil is accepted and changes nothing.
- A reset turns nothing back on. Resetting a trip that isn't latched is accepted and does nothing, and a `reset` above 7 is out of range.

### The tank
- Every control starts at 0. A tank that starts at or past its high-level or overheat mark starts tripped.
- The overheat trip goes by the liquid and not the probe, so an unstirred tank can trip while it reads cooler than the mark. A hot inlet can trip it too. In an empty tank it goes by the last liquid, which goes on cooling as if it were there.
- Between off and full speed, the rate at which the probe catches up rises in a straight line with the stirrer's speed.
- While the drain outruns the inlets, the tank shows one tick's inflow and not 0.
- What a valve passes in a tick is rounded, so 10 microlitres a minute runs 2% fast, and flows that balance on paper may not quite. With two inlets of 200 against a drain of 400, the heater is refused at exactly `covered_litres`.
- Flows don't depend on the level. In the tick that fills the tank to its capacity, the inlets that are listed first get the room that's left.
- The heater stops at 100 °C, and nothing boils away.

### The map file
- Temperatures and concentrations are kept to 16 decimal places and read to nine. Other values, and every switch's marks, are kept to nine. A map file that gives more places than are kept is refused.
- An entry whose 0 and top would read as the same number counts as not showing its range.
- A point can be shown in any number of entries, but `reset` can't be an input register.
- `on` has a use only on a control in `coils`, so it's refused on one in `discrete`.
- The 1,000 switches are counted over both lists, one for each entry, even if two have the same marks.
- Only the first bad entry is reported, taking the lists in the order `holding`, `input`, `coils`, `discrete`.
- An entry that can't be read at all, as with a misspelled field or a number that's too large or too fine to keep, is named by its line in the file and not by its address.
