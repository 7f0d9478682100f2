# Notes

## Rules that always hold
1. A quantity minus itself is exactly zero, with zero uncertainty, even in `degC`.
2. Adding or subtracting incompatible units is always refused.
3. No request changes a bench's other quantities, so releasing a source's handle never removes its contribution from those already derived from it. A refused request leaves the bench as it was.
4. No bench can use or release another's handles.
5. A source counts once, however it's shared and whichever bench measured it, so its error adds or cancels. A breakdown lists it once, with the largest first, and a trial draws it once. It counts once in a certificate's `dof`, or not at all if it has canceled.
6. A certificate's value and uncertainty are exactly the estimate's, and asking for one changes nothing.
7. A statement never shows less uncertainty than `expanded`, beyond one part in a billion.
8. A temperature has exactly the same uncertainty, breakdown, `dof` and `expanded` in `degC` as in `K`. With the same seed, its simulation has the same verdict and `covered`.
9. Of two readings in `degC`, neither their sum nor their difference is ever reported as a temperature in `degC`.
10. A simulation never holds up a quick call, stops working when it's canceled or its connection closes, and is answered once.
11. A trial that's outside the interval, by more than its own rounding and the estimate's can explain, is never counted as covered.
12. No complete line, whatever its bytes, closes an established connection, where each unreadable or overlong line gets exactly one reply, in its place. On any connection, no part of such a line is carried out, so it leaves the handles, the simulations and the published names as they were.
13. A shortage of memory never costs an established bench that reads its replies its connection or its handles.

## Other rules

### Quantities
- A quantity minus itself keeps its sources and its steps, since users want to see what canceled. So its root is refused, its simulation fails wherever the quantity's own would, and a quantity of 10,000 steps can't be subtracted from itself.
- In a breakdown, the older source comes first in a tie.
- An average is worked out from its readings' decimal digits, so 1000.000012 and 1000.000016 differ by exactly 0.000004.
- An uncertainty that overflows or vanishes when it's divided by `k` gets `out_of_range`, as it does when its unit is converted.
- `exp` and `ln` need a plain number, and `sqrt` a unit whose exponents are all even. The root of zero is refused unless it has no sources.
- A unit with `*` after `/` is refused as ambiguous.
- Handle numbers aren't consecutive, and aren't used again until the server restarts.
- A published name outlives its publisher's connection, and has to be withdrawn before it's used again. Withdrawing it leaves open handles alone.

### Certificates
- A source of any distribution counts in a certificate's `dof`. That's rounded down before it's compared with a million, so 1,000,000.5 gives 1000000 and not `null`.
- Only a unit that's written `1` is left off a statement, so `%` and `g/g` are shown.

### Temperatures
- 273.15 is added to or taken from a number's decimal digits, and the result is rounded once. A temperature is kept in kelvin, so near 0 `degC` it has about 13 decimals. An average's uncertainty uses all of its readings' digits.
- Only a reading in `degC` is refused for being below absolute zero. One in `K` may be a negative correction, and a result or a trial may be below −273.15 `degC`.
- In `degC`, a quantity minus itself means a `subtract` whose operands are the same quantity, by one handle or through `open`. Its estimate, certificate and simulation all show 0. What's derived from that difference is judged like any other result.
- A result whose rise with its `degC` readings isn't a finite number gets `not_a_temperature` in `degC`. One of another kind, such as a mass, gets `incompatible_units`.

### Simulations
- A simulation fails if any step of any trial has no finite value, even a step that would cancel later.
- A verdict allows for floating-point rounding, by one last bit of each step that has a source behind it, and in a power, of each multiplication. A constant's rounding counts where it moves a trial differently from the estimate, up to a trillionth of those steps.
- With no `coverage`, the allowance is enough for nine trials in ten. An estimate with no uncertainty also agrees if no trial differs from it by more than its own rounding or the estimate's.
- A trial is `covered` if it misses the interval by no more than its own rounding or the estimate's, whichever is larger. So the rare, huge draws of a Student's t don't count against errors that cancel, and don't excuse any other trial.
- A result that's too small for a float, and has faded to zero, agrees with its simulation.
- `low` and `high` are averaged over batches of 10,000 to 19,999 trials.
- A simulation with `coverage` is refused at once if its certificate would be.
- Running simulations share the processors equally, by their steps.
- A simulation goes on after its handle is released. A shutdown ends it, with `shutting_down` in place of its reply. Closing the sending side cancels it, with no reply.

### Connections
- A silent connection is kept indefinitely. One that stalls for a minute inside a line is closed, even if the line is being discarded.
- `line_too_long` is sent once the line is seen to be too long, without waiting for its newline. Simulations are answered while the rest arrives. A line's ending, LF or CRLF, doesn't count toward its size.
- When there's no room for a newcomer, a client that isn't established may get `server_full` and be closed in its place. An established bench never is, even if it trickles one line for minutes.

### Memory
- When memory is short, new handles, new names, estimates with over 256 sources and simulations, even running ones, get `server_full`. A call that needs more memory is refused sooner. A certificate has no breakdown, so it's given however many sources there are. A sum of mixed units may then get `server_full` in place of `incompatible_units`.
- Newcomers are turned away a little later than new handles are, and never when no bench is connected.
