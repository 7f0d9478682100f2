# Notes

## Open questions
- **Do benches share a reference weight across connections?** Taken as yes. A handle belongs to its connection, and a quantity can be published under a name for others to open.
- **Who may connect?** The spec names no accounts, so there's no sign-in. Anyone who reaches the port can open or withdraw a published name, or use up the room for them.
- **Should anything survive a restart?** Taken as no. Reference weights have to be published again.
- **When does a simulation confirm an estimate?** Taken as when its mean and its standard deviation are each off by at most 5% of the estimated uncertainty.

## Rules that always hold
1. A quantity minus itself is exactly zero, with zero uncertainty.
2. Adding or subtracting incompatible units is always refused.
3. Releasing a source's handle never removes its contribution from quantities already derived from it.
4. An error that readings share is counted as one error, so it adds or cancels, in estimates and simulations alike, and whichever bench took the readings.
5. A breakdown lists every source once, largest first.
6. A simulation never holds up a quick call, can be canceled, and is answered once.
7. No bench can use or release another's handles.
