# Notes

## Open questions
- **What does "would leave it uncovered" cover?** Taken as: a write that turns the heater on or up is refused if the heater is uncovered now, or will be in the next 100 ms with the valves as that same write leaves them. A write that only opens the drain under a running heater is accepted, and the heater trips off when the level gets there.
- **May a caller read half of a two-register value?** Taken as no, since two such reads would come from two instants.
- **Are there coils?** The spec speaks only of registers, so there are none. A valve is an opening from 0 to 100%, and a scale of 0.01 makes it an on/off register.

## Rules that must always hold
1. My write takes effect completely, or it's refused and changes nothing.
2. A value spread over two registers never comes to me from two instants.
3. The heater is never on while it's uncovered.
4. A trip stays latched until somebody resets it, and keeps off what it shut off.
5. The tank gains and loses only what its valves let through, and never overflows. A blend is never stronger, weaker, hotter or colder than what went into it.
6. A register means what my map says. A map that can't show a value's whole range is refused at the start.
