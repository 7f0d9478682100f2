# Measurements with shared uncertainty

This is a calculation server for calibration benches. A bench sends it readings, with their units and uncertainties, and does arithmetic on them. The server works out the result's uncertainty, and writes the line for its certificate. It remembers where each error came from, so when two results depend on the same reference weight, that weight's error adds or cancels as it should.

## Start the server and connect
Build the server and start it from the project's folder. Ctrl-C stops it.

    stet build
    tmp/main --listen 127.0.0.1:7000

Then open a plain TCP connection to it from another terminal:

    nc 127.0.0.1 7000

If you don't have `nc`, bash can do the same:

    bash -c 'exec 3<>/dev/tcp/127.0.0.1/7000; cat <&3 & trap "kill $!" EXIT; cat >&3'

Each request is one line of JSON, and so is each reply. One connection is called a *bench*. The server gives the bench a number, called a *handle*, for each quantity that it makes, and keeps those quantities until the bench releases them or disconnects.

## From readings to a certificate
This example calibrates a 100 g weight against a reference. Send each line that's marked `>`, without the mark, and you'll get the line that's marked `<`. Use a server that has just started, so that your handles match.

First enter the reference. Its own certificate says (100 ± 0.00004) g at k = 2.

    > {"id":1,"op":"measure","value":100,"uncertainty":0.00004,"k":2,"unit":"g","label":"reference"}
    < {"id":1,"result":{"handle":1}}

Next, average ten readings of how much heavier the weight is. The balance reads in steps of 0.01 mg, which brings an uncertainty of 0.01/√12 mg, so enter that too.

    > {"id":2,"op":"average","readings":[0.21,0.25,0.23,0.27,0.29,0.24,0.26,0.22,0.28,0.25],"unit":"mg","label":"weighings"}
    < {"id":2,"result":{"handle":2}}
    > {"id":3,"op":"measure","value":0,"uncertainty":0.0029,"unit":"mg","distribution":"rectangular","label":"resolution"}
    < {"id":3,"result":{"handle":3}}

Each of those is a *source* of error. The weight's mass is their sum.

    > {"id":4,"op":"add","left":1,"right":2}
    < {"id":4,"result":{"handle":4}}
    > {"id":5,"op":"add","left":4,"right":3}
    < {"id":5,"result":{"handle":5}}

An estimate gives the mass and its uncertainty, and ranks the sources. Here the reference matters most.

    > {"id":6,"op":"estimate","handle":5,"unit":"mg"}
    < {"id":6,"result":{"value":100000.25,"uncertainty":0.02179625350069747,"unit":"mg","breakdown":[{"source":1,"label":"reference","contribution":0.02,"share":0.8419693663478877},{"source":2,"label":"weighings","contribution":0.00816496580927726,"share":0.14032822772464795,"dof":9},{"source":3,"label":"resolution","contribution":0.0029,"share":0.017702405927464335}]}}

Now ask for the certificate. Its `statement`, (100.000250 ± 0.000044) g, is the line to print.

    > {"id":7,"op":"certify","handle":5,"unit":"g"}
    < {"id":7,"result":{"value":100.00025,"uncertainty":0.00002179625350069747,"unit":"g","coverage":0.9545,"dof":457,"k":2.01,"expanded":0.00004381046953640191,"statement":"(100.000250 ± 0.000044) g"}}

A certificate rests on approximations, so you can check it by random sampling. This simulation agrees, with 95.1% of its trials inside the certificate's interval.

    > {"id":8,"op":"simulate","handle":5,"unit":"g","coverage":0.9545,"seed":1}
    < {"id":8,"result":{"agrees":true,"mean":100.00024997562608,"uncertainty":0.000022213705800662763,"low":100.00020630529696,"high":100.0002935632323,"unit":"g","trials":1000000,"seed":1,"coverage":0.9545,"expanded":0.00004381046953640191,"covered":0.950984}}

To see a shared error cancel, subtract the reference again. Only the weighings' and the balance's errors are left, so ± 0.044 mg falls to ± 0.020 mg.

    > {"id":9,"op":"subtract","left":5,"right":1}
    < {"id":9,"result":{"handle":6}}
    > {"id":10,"op":"certify","handle":6,"unit":"mg"}
    < {"id":10,"result":{"value":0.24999999999331113,"uncertainty":0.008664679259307102,"unit":"mg","coverage":0.9545,"dof":11,"k":2.25,"expanded":0.019495528333440978,"statement":"(0.250 ± 0.020) mg"}}

The [reference](#reference) has every call. Read the [limits and warnings](#limits-and-warnings) before you rely on a certificate.

## What's proved and what's only tested
The proofs are about keeping track of quantities and their sources. **The figures in a reply are only tested,** apart from the zeros below, and so is a simulation's verdict.

### Proved
- **A request leaves a bench's other quantities alone.** It changes or drops none but the one that it releases, so a released source stays in all that was derived from it. A refused request, or one for a certificate, leaves the bench exactly as it was.
- **A request only uses its own bench's handles.** One that names any other is refused. Arithmetic, estimates and certificates use the operation and the handles that were named.
- **A handle minus itself is exactly zero, with zero uncertainty,** unless memory or a limit refuses it. An estimate reports those zeros in any unit that it accepts, even `degC`.
- **Quantities of different kinds, such as a mass and a length, are never added or subtracted.** No other sum or difference is called incompatible. Working out the kind of a unit or a result is only tested.
- **An `add`, `subtract`, `multiply` or `divide` of held handles is refused only** for its units, for a value or a contribution that isn't finite, or by memory or a limit. That other calls are accepted when they should be is only tested.
- **A result has exactly its operands' sources,** and its value comes from the same formula that a simulation uses. A source's two contributions are added in a sum and subtracted in a difference, and what's left is made exactly 0 if it's under a trillionth of each. The same rule in products and quotients is only tested.
- **A breakdown lists each source once,** with its label and `dof`, and the largest contribution first.
- **A certificate has exactly the estimate's value and uncertainty,** and working it out can't touch anything that benches share. The formula for its `dof` gives infinity if every source with a finite one has canceled. Other cases of `dof` are only tested.
- **A statement's rounding keeps to its rules.** `expanded` gets two significant digits, and never loses as much as one part in a billion or gains as much as 1 in its last digit. The value's size loses at most 0.499999 of that place, and gains less than 0.500001. Getting the digits from the float, the sign and writing the statement are only tested.
- **A reading below −273.15 `degC` can't be made into a source,** even in an average. Nor can `degC` be chosen as the unit for the sum or the difference of two readings in `degC`. That the calls pass these refusals on, and the rule for longer calculations, are only tested.
- **A trial repeats exactly the steps that made its quantity,** with the sources that the estimate counts, and a shared source has one draw wherever it's used.
- **A simulation leaves the list of those awaiting an answer once,** when it's canceled or its reply is collected, and a later result is dropped. That `cancel` acts on that list, and that each reply is sent, are only tested.
- **A line that can't be parsed is never carried out,** and the server never chooses to close an [established](#connections) connection over a line that's unreadable or too long. That no line causes a crash, and that no part of a long one is taken for a request, are only tested.
- **The server tries to write a last line** when it closes a connection for lack of room, a shutdown, a stall or a long line. What that says is only tested.

### Checked on every call
The proofs about a quantity's steps rest on no handle number being used twice. The counter is proved to rise, but no proof follows its numbers from one bench to another. So each calculation checks that its handle is new to its operands, and that they agree on which of their shared steps are sources. If that ever failed, it would end the connection.

### Only tested
- The formulas are only tested. They give each operation's value and error, the combined uncertainty, an average, a certificate's `k` and `expanded`, and the conversions between units, including `degC`.
- So are a simulation's draws, report and verdict, and that simulations take fair turns, let quick calls through, and stop when they're canceled.
- So are reading and writing JSON, that `measure`, `average` and `simulate` use the fields that they're given, and that each connection keeps its own handles from one line to the next.
- So are published names, the limits, the replies to faulty and blank lines, and when a new connection is closed.
- So is what happens when memory is short. That a shortage never ends an established connection also rests on measured sizes.

## Reference

### Calls
Every request has an integer `id` and an `op`. Its reply has the same `id`, and a `result` or an `error`. Replies come in order, except that a simulation's comes when it ends. Fields in brackets are optional.

| `op` | Fields | Result |
|-|-|-|
| `measure` | `value`, `uncertainty`, `unit`, [`distribution`], [`label`], [`dof`], [`k`] | `handle` |
| `average` | `readings` (two or more numbers), `unit`, [`label`] | `handle` |
| `add`, `subtract`, `multiply`, `divide` | `left`, `right` | `handle` |
| `power` | `handle`, `exponent` (a whole number) | `handle` |
| `sqrt`, `exp`, `ln` | `handle` | `handle` |
| `estimate` | `handle`, [`unit`] | `value`, `uncertainty`, `unit`, `breakdown` |
| `certify` | `handle`, [`unit`], [`coverage`] | `value`, `uncertainty`, `unit`, `coverage`, `dof`, `k`, `expanded`, `statement` |
| `simulate` | `handle`, [`unit`], [`trials`], [`seed`], [`coverage`] | `agrees`, `mean`, `uncertainty`, `low`, `high`, `unit`, `trials`, `seed`, and with a coverage, `coverage`, `expanded`, `covered` |
| `cancel` | `request` (a simulation's `id`) | |
| `release` | `handle` | |
| `publish` | `name`, `handle` | |
| `open` | `name` | `handle` |
| `withdraw` | `name` | |

- **Measuring.** Each `measure` is a new, independent source. `uncertainty` is a standard deviation in the same unit as the value, and 0 makes an exact constant. `distribution` is `normal` (the default), `rectangular` or `triangular`, and only sets the shape: for rectangular limits of ±a, give a/√3. `k`, above 0, divides `uncertainty`, so a reference's certificate can be copied in. `dof` is the source's degrees of freedom: any number from 1 up, and infinite by default.
- **Averaging.** An `average` of n readings is one new normal source. Its value is their mean, its uncertainty is s/√n, where s is their sample standard deviation, and its `dof` is n − 1. Equal readings make an exact constant.
- **Sharing.** A handle belongs to its connection, and goes with it. To use one reference weight on several benches, `publish` it once and `open` it on each.
- **Estimating.** The uncertainty is to first order. A breakdown names each source by the handle that `measure` or `average` gave it, with its signed `contribution` and its `share` of the variance, and its `dof` if that's finite. Results are in SI base units unless you give a `unit`.
  - When one operation cancels a source to under a trillionth of what each operand brings to the result, its contribution is exactly 0. It stays in the breakdown.
- **Certifying.** `value`, `uncertainty` and `unit` are the estimate's. `coverage` is 0.5 to 0.999, and 0.9545 by default.
  - `dof` comes from the sources' by the Welch–Satterthwaite formula, and is rounded down. It's `null` if it's infinite or over a million.
  - `k` is Student's two-sided factor for that coverage and `dof`, to the nearest 0.01, and `expanded` is `k` times the uncertainty.
  - `statement` has `expanded` rounded up to two significant digits, and the value rounded to the same place, with halves away from zero. With no uncertainty, it has the whole value and `± 0`.
  - Rounding `dof` down or `expanded` up ignores a miss of under one part in a billion.
  - In a statement, a value that falls short of a half by under a millionth of the last place counts as a half. `value` itself doesn't change.
- **Simulating.** A simulation runs in the background, while the bench makes other calls. `trials` is a million by default. `low` and `high` enclose the middle 95%. `agrees` means that the mean and the uncertainty both match the estimate to within 5% of its uncertainty. The same calculation, `trials` and `seed` give the same report. A canceled simulation gets `canceled`, just before the `cancel` gets its own reply.
- **Checking a certificate.** With a `coverage`, `simulate` checks that certificate, and draws each normal source that has a finite `dof` from Student's t. `expanded` is the certificate's, and `covered` is the fraction of trials within value ± `expanded`. `agrees` then means that 1 − `covered` is at most 1.2 × (1 − `coverage`). Without a `coverage`, degrees of freedom are ignored.

### Units
Units are written like `g/cm^3` or `kg*m/s^2`. `g m s A K mol cd L Hz N Pa bar J W V ohm` take the prefixes `p n u µ m c d h k M G`, and `1 % ppm t ct lb oz ozt min h` take none. `degC` and `°C` stand alone, and get `unknown_unit` with a prefix, an exponent or another unit, so write a coefficient as `ppm/K`.

### Temperatures
Here a room is read ten times, on a thermometer whose certificate gives a correction of (−0.15 ± 0.10) K at k = 2. The server has just started.

    > {"id":1,"op":"average","readings":[20.1,20.3,20.2,20.2,20.1,20.3,20.2,20.4,20.0,20.2],"unit":"degC","label":"room"}
    < {"id":1,"result":{"handle":1}}
    > {"id":2,"op":"measure","value":-0.15,"uncertainty":0.1,"k":2,"unit":"K","label":"correction"}
    < {"id":2,"result":{"handle":2}}
    > {"id":3,"op":"add","left":1,"right":2}
    < {"id":3,"result":{"handle":3}}
    > {"id":4,"op":"certify","handle":3,"unit":"°C"}
    < {"id":4,"result":{"value":20.05000000000005,"uncertainty":0.061913918736689035,"unit":"°C","coverage":0.9545,"dof":74,"k":2.03,"expanded":0.12568525503547873,"statement":"(20.05 ± 0.13) °C"}}

A temperature of t `degC`, or `°C`, is t + 273.15 `K`. All arithmetic is in kelvin, and so is a result with no `unit`. Uncertainties and contributions aren't shifted. A reading under 1,000 `degC` with up to nine decimals reads back with the same digits, though a calculated `value` can show a float's rounding, as above. A reading below −273.15 `degC` gets `out_of_range`.

A result with `degC` readings behind it, even exact ones, is reported in `degC` only if raising them all by one degree would raise it by more than 0.5 and less than 1.5 degrees, to first order. Otherwise `estimate`, `certify` and `simulate` get `not_a_temperature`. So the mean of two readings is reported, and their sum and their difference aren't. The one exception is a quantity minus itself, which is 0 in any unit.

### Connections
A connection is *established* by its first well-formed request, which is one that doesn't get `bad_request`, even if it's refused for another reason. From then on, a line that isn't JSON in UTF-8, or has no usable `id`, gets `bad_request`, and one that's over the size limit gets `line_too_long`. That reply has `"id":null` and comes in the line's place. None of the line is carried out, and the bench keeps its handles and simulations. Until it's established, such a line closes the connection.

Blank lines, with nothing but spaces, tabs and carriage returns, are ignored on any connection if they're within the size limit.

### Errors
An error has a `code` and a `message`. One with no `id` member at all is the connection's last line.

    > {"id":1,"op":"release","handle":99}
    < {"id":1,"error":{"code":"unknown_handle","message":"this connection holds no such handle"}}

| Code | Meaning |
|-|-|
| `bad_request` | The line is unreadable, the `op` is unknown, or a field is missing, unknown or invalid. |
| `line_too_long` | The line is over the size limit. |
| `unknown_handle` | This bench holds no such handle. |
| `negative_uncertainty` | A measurement's `uncertainty` is below 0. |
| `unknown_unit` | The unit isn't known, or isn't written as above. |
| `incompatible_units` | The units don't suit the operation, or the `unit` that was asked for is of another kind. |
| `not_a_temperature` | The result can't be reported in `degC`. Ask for it in `K`. |
| `out_of_range` | A number or a unit's exponent is too large or too small, or a `degC` reading is below absolute zero. |
| `undefined` | The result, or its sensitivity to a source, isn't a finite number. |
| `undefined_trial` | One of a simulation's trials has no finite value. |
| `name_taken` | Something is already published under that name. |
| `unknown_name` | Nothing is published under that name. |
| `id_in_use` | A simulation with this `id` is still running on this bench. |
| `too_many_simulations` | This bench is already running as many as it may. |
| `unknown_request` | There's no simulation with that `id` to cancel. |
| `canceled` | The simulation was canceled. |
| `simulation_stopped` | The server couldn't finish the simulation. |
| `too_complex` | The quantity would have too many steps. |
| `over_quota` | There's no room until a handle is released or a name is withdrawn. |
| `server_full` | The server is short of memory, or has no room for this connection. |
| `timed_out` | The rest of a line didn't arrive for a minute, so the connection is closed. |
| `shutting_down` | The server is stopping. |

## Limits and warnings

| What | Limit |
|-|-|
| A request | 4,096 bytes, with up to 200 for a label, and 1 to 200 for a name |
| A number | A 64-bit float. A result above about 1e308 is refused. One below about 1e-308 fades to zero with no warning, so (1e-200 ± 10%)² is 0 ± 0 |
| An exponent | ±99 |
| A quantity | 10,000 steps, counting each measurement and operation behind it once |
| A connection's handles, and likewise all published names | 100,000, with 2,000,000 steps between them |
| Simulations | 8 at once on a connection, each of 10,000 to 1,000,000,000 trials |

### Running a server and a bench
- **There's no sign-in,** so keep the server on a trusted network. Anyone who reaches its port may open or withdraw a name, or use up the room for names.
- **Nothing is saved,** so reference weights have to be published again after a restart.
- **End every request with a newline.** A last request without one is dropped, with no reply, when the bench closes its sending side.
- **Keep your sending side open** until your simulations are answered, since closing it cancels them.
- **Read your replies.** The system may buffer only a few hundred KB of them, and one large estimate can fill that. If the server then can't send any more for a minute, it resets the connection, and the bench loses its handles. It sees a bench's reading in steps of up to about 360 KB, so reading less than that in a minute can count as a stall.
- **A shortage of memory** doesn't close an established bench, or shorten that minute. A request gets `server_full`, or a newcomer gets it as its last line. A full server that's otherwise quiet still gives certificates, and estimates of up to 256 sources. `STET_MEMORY=64M` has room for about 80,000 measurements, or about 900 benches.

### Few readings
- **Take ten readings.** Too few can make a statement too narrow: with two readings and a much better reference, it covered the truth only 89% of the time.
- **With few readings, `agrees: false` alone doesn't show that a certificate is wrong.** Welch–Satterthwaite can give a narrower interval than the simulation does, when a few readings are combined with a well-known source of about their size. The certificate isn't widened to pass, and the verdict isn't eased. In 4,000 calibrations like the example, but with five readings, the statement covered a known truth 95% of the time, yet only 10 of 100 checks agreed. With ten readings, 97 did.
- **A balance's resolution needs its own source.** An average only knows the readings' scatter, and equal readings have none. For a balance that reads in steps of d, add a rectangular 0 ± d/√12.
- **With a `dof` of 2 or less, a simulated `mean` and `uncertainty` may not settle,** however many trials check the certificate. Go by `covered`, `low` and `high`. A low `dof` also gives rare, huge draws, and one that makes a root's or a logarithm's operand negative fails the simulation.
- **With two or three readings, a check can fail in `exp` too,** with `undefined_trial`, when such a draw overflows it. The certificate may still be sound.

### Mistakes with `degC`
**Give corrections in `K`, and ask for differences in `K`,** since a correction of −0.15 `degC` adds 273 K. The rule behind `not_a_temperature` has limits:
- It only guards reports in `degC`. A reading plus a correction in `degC` is still 273 too high in `K`, and in whatever is calculated from it.
- It doesn't judge a result with no `degC` reading behind it. A difference of 0.4 K between readings in `K` is reported as −272.75 `degC`.
- A mistake passes if the result still rises by about a degree, as when a correction in `degC` is added to a reading in `K`, or to one of three readings before their mean is taken.
- A sound temperature is refused if half or more of its weight is on readings in `K`, as in the mean of one reading on each scale. Ask for it in `K`. At exactly 0.5 or 1.5, a float's rounding can decide.

### Approximation and rounding
- **A product of two uncertain zeros is certified as `± 0`,** since estimates are to first order. (0 ± 2) `ppm/K` times (0 ± 0.5) `K` really has an uncertainty of 1 ppm, and only a simulation shows the loss.
- **A real remainder of under a trillionth is lost.** A × 1.0000000000001 − A is certified as `± 0`, and its simulation disagrees. If that remainder is later subtracted, the source comes back with its size. And a trace of rounding stays, and can set `dof`, if it takes several operations to cancel a source that far.
- **A value very near a half may be rounded the wrong way in a statement.** One that really is under a millionth of the last place short is rounded away from zero. A half can still go down if a float's rounding took more than that, as it may when the last place is beyond about the tenth digit of a number in the calculation.
- **High coverage needs many trials.** At 0.999, 10,000 trials should miss 10 times and may miss 12, so chance alone fails a sound certificate about one time in five. A million is enough.
- **A verdict means little when the uncertainty is in a value's 16th digit or beyond,** as in 1e17 + (0 ± 1) − 1e17. A float's rounding is then as large as the errors that are being checked.

## Changing the server
AGENTS.md says where the code and its tests are. NOTES.md has the rules that must always hold, and some finer ones.
