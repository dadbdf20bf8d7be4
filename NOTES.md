# Notes

## Open questions
- **Must a truck come home empty?** The spec doesn't say. Here it must, so a side is reported if
  no usable site accepts one of its wastes.
- **Do turn bans hold across a stop?** At a disposal site they do: the street before an unload and
  the street after it make a turn. The depot is a yard, which a truck may enter and leave by any
  street. A truck that only drives past it obeys the bans there, but a route may pull in and set
  out again, as a step of its own. Without that, two sides that can each be collected might fit on
  no one route.
- **Is there a longest shift?** The spec gives none, so no side is left out for lack of time.

## Rules that must always hold
1. Every required side is collected exactly once, or reported, and never both.
2. A side is reported only if no truck can collect it, and the reason that's given is true.
3. Every route runs unbroken from the depot to the depot. It never goes the wrong way or makes a
   banned turn, even on a trip to unload.
4. A truck collects one side at a time, moving with that side's traffic.
5. Neither compartment ever overflows, a site empties only the wastes that it accepts, and every
   truck comes home empty.
6. A hand-edited plan passes the check exactly when it keeps these rules.
