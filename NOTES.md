# Notes

## Open questions
- **What does "would leave it uncovered" cover?** Taken as: a write that turns the heater on or up is refused if the heater is uncovered now, or will be in the next 100 ms with the valves as that same write leaves them. A write that only opens the drain under a running heater is accepted, and the heater trips off when the level gets there. So is one that opens the drain and leaves the heater as it is or turns it down, even if it trips in the next tick. The other choice is to refuse every write that leaves the heater on and about to be uncovered, which could refuse an operator who opens the drain or shuts an inlet.
- **May a caller read half of a two-register value?** Taken as no, since two such reads would come from two instants.
- **Are there coils?** The spec speaks only of registers, so there are none. A valve is an opening from 0 to 100%, and a scale of 0.01 makes it an on/off register.
- **Should a tank read empty while the drain outruns the inlets?** Taken as no. The drain runs first, so one tick's inflow stays in the tank: a litre, in the sample with the water and the drain fully open. Running it last would read 0, but a full tank would then never read full while it drains.
- **Is a billionth of a litre a tick fine enough for a valve?** Taken as yes, since it's under half a millilitre a day. But 10 microlitres a minute runs 2% fast, and flows that balance on paper may not quite: two inlets of 200 against a drain of 400 lose a billionth a tick, so at exactly `covered_litres` the heater is refused.

## Rules that must always hold
1. My write takes effect completely, or it's refused and changes nothing.
2. A value spread over two registers never comes to me from two instants.
3. The heater is never on while it's uncovered.
4. A trip stays latched until somebody resets it, and keeps off what it shut off.
5. The tank gains and loses only what its valves let through, and never overflows. A blend is never stronger, weaker, hotter or colder than what went into it.
6. A register means what my map says. A map that can't show a value's whole range is refused at the start.

## Other rules
- Every unit id is answered, and they all reach the same tank.
- A frame whose protocol id isn't 0, or whose length isn't 2 to 254, closes the connection with no reply. So does a minute of silence.
- If a write is wrong in several ways, its form is judged first, then its addresses, then its values, and then the interlocks.
- Every control starts at 0. A tank that starts at or past its high-level or overheat mark starts tripped.
- A reset turns nothing back on. Resetting a trip that isn't latched is accepted and does nothing, and a `reset` above 7 is out of range.
- The overheat trip goes by the liquid and not the probe, so an unstirred tank can trip while it reads cooler than the mark. A hot inlet can trip it too.
- Between off and full speed, the rate at which the probe catches up rises in a straight line with the stirrer's speed.
- Temperatures and concentrations are kept to 16 decimal places and read to nine. Other values are kept to nine. A map file that gives more places than are kept is refused.
- Writing what 0 or 100% reads as means exactly that, even if the scaling rounds it.
- An entry whose 0 and top would read as the same number counts as not showing its range.
- A point can be shown in any number of entries, but `reset` can't be an input register.
- Flows don't depend on the level. In the tick that fills the tank to its capacity, the inlets that are listed first get the room that's left.
- An empty tank keeps showing its last concentration, and its temperature drifts to the room's. The heater stops at 100 °C, and nothing boils away.
