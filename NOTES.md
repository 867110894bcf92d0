# Notes

## Open questions
None.

## Rules that must always hold
1. My write takes effect completely, or it's refused and changes nothing.
2. A value spread over two registers never comes to me from two instants.
3. The heater is never on while it's uncovered.
4. A trip stays latched until somebody resets it, and keeps off what it shut off.
5. The tank gains and loses only what its valves let through, and never overflows. A blend is never stronger, weaker, hotter or colder than what went into it.
6. A register means what my map says. A map that can't show a value's whole range is refused at the start.
7. My write of coils takes effect completely or changes nothing, and meets every interlock that a write of registers does.
8. The bits of one reply show one instant, and a `ready` lamp is lit just when that write would be accepted.
9. A switch shows the same however often or seldom I read it.
10. A request that succeeds without `fill_gaps` gets the same answer with it.
11. `fill_gaps` changes no write, and a map without it refuses every read that covers an unused address.
12. While the tank is empty, its concentration holds still, and its temperature never moves away from the room's.
13. Writing back what a control's registers read now leaves it as it is, unless they read as 0 or 100%.
14. A write of registers sets a control to 0 only if I sent the number that 0% reads as.

## Other rules
- Every unit id is answered, and they all reach the same tank.
- A frame whose protocol id isn't 0, or whose length isn't 2 to 254, closes the connection with no reply. So does a minute of silence.
- If a write is wrong in several ways, its form is judged first, then its addresses, then its values, and then the interlocks.
- A write that opens the drain under a running heater is accepted if it leaves the heater as it is or turns it down, even if the heater trips in the next tick. A write that turns the heater on or up is judged with the valves as that same write leaves them.
- A `ready` lamp speaks for a write of 100%, and not for the control's coil. So with the heater at part power and about to be uncovered, `ready.heater` is out, though writing 1 to its coil is accepted and changes nothing.
- Every control starts at 0. A tank that starts at or past its high-level or overheat mark starts tripped.
- A reset turns nothing back on. Resetting a trip that isn't latched is accepted and does nothing, and a `reset` above 7 is out of range.
- The overheat trip goes by the liquid and not the probe, so an unstirred tank can trip while it reads cooler than the mark. A hot inlet can trip it too. In an empty tank it goes by the last liquid, which goes on cooling as if it were there.
- Between off and full speed, the rate at which the probe catches up rises in a straight line with the stirrer's speed.
- Temperatures and concentrations are kept to 16 decimal places and read to nine. Other values, and every switch's marks, are kept to nine. A map file that gives more places than are kept is refused.
- An entry whose 0 and top would read as the same number counts as not showing its range. Short of that, a coarse scale is the map's own choice, and loads with no warning.
- A point can be shown in any number of entries, but `reset` can't be an input register.
- `on` has a use only on a control in `coils`, so it's refused on one in `discrete`.
- An entry that can't be read at all, as with a misspelled field or a number that's too large or too fine to keep, is named by its line in the file and not by its address.
- The 1,000 switches are counted over both lists, one for each entry, even if two have the same marks.
- The drain runs before the inlets, so while it outruns them the tank shows one tick's inflow and not 0.
- What a valve passes in a tick is rounded to a billionth of a litre. So 10 microlitres a minute runs 2% fast, and flows that balance on paper may not quite: with two inlets of 200 against a drain of 400, the heater is refused at exactly `covered_litres`.
- Flows don't depend on the level. In the tick that fills the tank to its capacity, the inlets that are listed first get the room that's left.
- The heater stops at 100 °C, and nothing boils away.
