# Measurements with shared uncertainty

A TCP calculation server whose handles are measured quantities that remember their sources of error. Benches do arithmetic on the handles, and errors that readings share add or cancel as they should. `estimate` answers at once, with a ranked breakdown. `certify` gives the line for a certificate. `simulate` checks either answer by random sampling, in the background.

    stet build
    tmp/main --listen 127.0.0.1:7000

There's no sign-in and nothing is saved, so keep it on a trusted network.

## A session
Each request and reply is one line of JSON. Here a weight is compared with a 100 g reference, on a fresh server. Subtracting the reference again cancels its error, and leaves only the reading's.

    > {"id":1,"op":"measure","value":100,"uncertainty":0.00004,"unit":"g","label":"reference"}
    < {"id":1,"result":{"handle":1}}
    > {"id":2,"op":"measure","value":0.25,"uncertainty":0.03,"unit":"mg","label":"reading"}
    < {"id":2,"result":{"handle":2}}
    > {"id":3,"op":"add","left":1,"right":2}
    < {"id":3,"result":{"handle":3}}
    > {"id":4,"op":"estimate","handle":3,"unit":"mg"}
    < {"id":4,"result":{"value":100000.25,"uncertainty":0.05,"unit":"mg","breakdown":[{"source":1,"label":"reference","contribution":0.04,"share":0.6400000000000001},{"source":2,"label":"reading","contribution":0.03,"share":0.36}]}}
    > {"id":5,"op":"subtract","left":3,"right":1}
    < {"id":5,"result":{"handle":4}}
    > {"id":6,"op":"release","handle":1}
    < {"id":6,"result":{}}
    > {"id":7,"op":"simulate","handle":4,"trials":1000000000}
    > {"id":8,"op":"estimate","handle":4,"unit":"mg"}
    < {"id":8,"result":{"value":0.24999999999331113,"uncertainty":0.03,"unit":"mg","breakdown":[{"source":2,"label":"reading","contribution":0.03,"share":1},{"source":1,"label":"reference","contribution":0,"share":0}]}}
    > {"id":9,"op":"cancel","request":7}
    < {"id":7,"error":{"code":"canceled","message":"the simulation was canceled"}}
    < {"id":9,"result":{}}
    > {"id":10,"op":"simulate","handle":4,"unit":"mg","seed":1}
    < {"id":10,"result":{"agrees":true,"mean":0.2500257874156704,"uncertainty":0.02998215379754828,"low":0.19112833352560518,"high":0.30866833088068896,"unit":"mg","trials":1000000,"seed":1}}

## A calibration
Here a weight is compared five times with a reference whose certificate says (100 ± 0.00004) g at k = 2, on a balance that reads to 0.01 mg. The server is fresh again.

    > {"id":1,"op":"measure","value":100,"uncertainty":0.00004,"k":2,"unit":"g","label":"reference"}
    < {"id":1,"result":{"handle":1}}
    > {"id":2,"op":"average","readings":[0.21,0.25,0.23,0.27,0.29],"unit":"mg","label":"weighings"}
    < {"id":2,"result":{"handle":2}}
    > {"id":3,"op":"measure","value":0,"uncertainty":0.0029,"unit":"mg","distribution":"rectangular","label":"resolution"}
    < {"id":3,"result":{"handle":3}}
    > {"id":4,"op":"add","left":1,"right":2}
    < {"id":4,"result":{"handle":4}}
    > {"id":5,"op":"add","left":4,"right":3}
    < {"id":5,"result":{"handle":5}}
    > {"id":6,"op":"certify","handle":5,"unit":"g"}
    < {"id":6,"result":{"value":100.00025,"uncertainty":0.000024665968458586826,"unit":"g","coverage":0.9545,"dof":37,"k":2.07,"expanded":0.00005105855470927473,"statement":"(100.000250 ± 0.000052) g"}}
    > {"id":7,"op":"simulate","handle":5,"unit":"g","coverage":0.9545,"seed":1}
    < {"id":7,"result":{"agrees":false,"mean":100.00024996805813,"uncertainty":0.000028434703425812555,"low":100.00019449809588,"high":100.00030522072323,"unit":"g","trials":1000000,"seed":1,"coverage":0.9545,"expanded":0.00005105855470927473,"covered":0.932571}}

The check finds 93.3% of its trials inside this certificate's interval, and not 95.45%. Welch–Satterthwaite is an approximation, and can give a narrower interval than the simulation does when a few readings are combined with a well-known source of about their size.

- **With few readings, `agrees: false` alone doesn't show that a certificate is wrong.** A calibration like this one was repeated 4,000 times against a known truth. With five readings the statement covered the truth 95% of the time, yet only 10 of 100 checks agreed.
- **Take ten readings.** With ten, 97 of 100 checks agreed. Too few can also make the statement itself too narrow: with two readings and a much better reference, it covered the truth only 89% of the time.
- **A balance's resolution needs its own source.** An average only knows the readings' scatter, and equal readings have none. For a balance that reads in steps of d, add a rectangular 0 ± d/√12, as above.
- **With a `dof` of 2 or less, a simulated `mean` and `uncertainty` may not settle,** however many trials check the certificate. Go by `covered`, `low` and `high`. A low `dof` also gives rare, huge draws, and one that makes a root's or a logarithm's operand negative fails the simulation.
- **With two or three readings, a check can fail in `exp` too,** with `undefined_trial`, when such a draw overflows it. The certificate may still be sound.
- **High coverage needs many trials.** At 0.999, 10,000 trials should miss 10 times and may miss 12, so chance alone fails a sound certificate about one time in five. A million is enough.
- **A product of two uncertain zeros is certified as `± 0`,** since estimates are to first order. (0 ± 2) `ppm/K` times (0 ± 0.5) `K` really has an uncertainty of 1 ppm, and only a simulation shows the loss.
- **A verdict means little when the uncertainty is in a value's 16th digit or beyond,** as in 1e17 + (0 ± 1) − 1e17. A float's rounding is then as large as the errors that are being checked.

## A temperature
Here the room is read ten times, on a thermometer whose certificate gives a correction of (−0.15 ± 0.10) K at k = 2. The server is fresh again.

    > {"id":1,"op":"average","readings":[20.1,20.3,20.2,20.2,20.1,20.3,20.2,20.4,20.0,20.2],"unit":"degC","label":"room"}
    < {"id":1,"result":{"handle":1}}
    > {"id":2,"op":"measure","value":-0.15,"uncertainty":0.1,"k":2,"unit":"K","label":"correction"}
    < {"id":2,"result":{"handle":2}}
    > {"id":3,"op":"add","left":1,"right":2}
    < {"id":3,"result":{"handle":3}}
    > {"id":4,"op":"certify","handle":3,"unit":"°C"}
    < {"id":4,"result":{"value":20.05000000000005,"uncertainty":0.061913918736689035,"unit":"°C","coverage":0.9545,"dof":74,"k":2.03,"expanded":0.12568525503547873,"statement":"(20.05 ± 0.13) °C"}}

A temperature of t `degC`, or `°C`, is t + 273.15 `K`. All arithmetic is in kelvin, and so is a result with no `unit`. Uncertainties and contributions aren't shifted. A reading under 1,000 `degC` with up to nine decimals reads back with the same digits, though a calculated `value` can show a float's rounding, as above. A reading below −273.15 `degC` gets `out_of_range`.

**Give corrections in `K`, and ask for differences in `K`,** since a correction of −0.15 `degC` adds 273 K. A result with `degC` readings behind it, even exact ones, is reported in `degC` only if raising them all by one degree would raise it by more than 0.5 and less than 1.5 degrees, to first order. Otherwise `estimate`, `certify` and `simulate` get `not_a_temperature`. So the mean of two readings is reported, and their sum and their difference aren't. The one exception is a quantity minus itself, which is 0 in any unit.

That rule has limits:
- It only guards reports in `degC`. A reading plus a correction in `degC` is still 273 too high in `K`, and in whatever is calculated from it.
- It doesn't judge a result with no `degC` reading behind it. A difference of 0.4 K between readings in `K` is reported as −272.75 `degC`.
- A mistake passes if the result still rises by about a degree, as when a correction in `degC` is added to a reading in `K`, or to one of three readings before their mean is taken.
- A sound temperature is refused if half or more of its weight is on readings in `K`, as in the mean of one reading on each scale. Ask for it in `K`. At exactly 0.5 or 1.5, a float's rounding can decide.

## Calls
Every request has an integer `id` and an `op`. Its reply has the same `id`, and a `result` or an `error`. Replies come in order, except that a simulation's comes when it ends. Fields in brackets are optional.

| `op` | Fields | Result |
|-|-|-|
| `measure` | `value`, `uncertainty`, `unit`, [`distribution`], [`label`], [`dof`], [`k`] | `handle` |
| `average` | `readings` (two or more numbers), `unit`, [`label`] | `handle` |
| `add`, `subtract`, `multiply`, `divide` | `left`, `right` | `handle` |
| `power` | `handle`, `exponent` (a whole number) | `handle` |
| `sqrt`, `exp`, `ln` | `handle` | `handle` |
| `estimate` | `handle`, [`unit`] | `value`, `uncertainty`, `unit`, `breakdown` |
| `certify` | `handle`, [`unit`], [`coverage`] | `value`, `uncertainty`, `unit`, `coverage`, `dof`, `k`, `expanded`, `statement` |
| `simulate` | `handle`, [`unit`], [`trials`], [`seed`], [`coverage`] | `agrees`, `mean`, `uncertainty`, `low`, `high`, `unit`, `trials`, `seed`, and with a coverage, `coverage`, `expanded`, `covered` |
| `cancel` | `request` (a simulation's `id`) | |
| `release` | `handle` | |
| `publish` | `name`, `handle` | |
| `open` | `name` | `handle` |
| `withdraw` | `name` | |

- **Measuring.** Each `measure` is a new, independent source. `uncertainty` is a standard deviation in the same unit as the value, and 0 makes an exact constant. `distribution` is `normal` (the default), `rectangular` or `triangular`, and only sets the shape: for rectangular limits of ±a, give a/√3. `k`, above 0, divides `uncertainty`, so a reference's certificate can be copied in. `dof` is the source's degrees of freedom: any number from 1 up, and infinite by default.
- **Averaging.** An `average` of n readings is one new normal source. Its value is their mean, its uncertainty is s/√n, where s is their sample standard deviation, and its `dof` is n − 1. Equal readings make an exact constant.
- **Sharing.** A handle belongs to its connection, and goes with it. To use one reference weight on several benches, `publish` it once and `open` it on each.
- **Estimating.** The uncertainty is to first order. A breakdown names each source by the handle that `measure` or `average` gave it, with its signed `contribution` and its `share` of the variance, and its `dof` if that's finite. Results are in SI base units unless you give a `unit`.
  - When one operation cancels a source to under a trillionth of what each operand brings to the result, its contribution is exactly 0. It stays in the breakdown.
  - So a real remainder that small is lost too: A × 1.0000000000001 − A is certified as `± 0`, and only a simulation shows the loss. If that remainder is later subtracted, the source comes back with its size. And a trace of rounding stays, and can set `dof`, if it takes several operations to cancel a source that far.
- **Certifying.** `value`, `uncertainty` and `unit` are the estimate's. `coverage` is 0.5 to 0.999, and 0.9545 by default.
  - `dof` comes from the sources' by the Welch–Satterthwaite formula, and is rounded down. It's `null` if it's infinite or over a million.
  - `k` is Student's two-sided factor for that coverage and `dof`, to the nearest 0.01, and `expanded` is `k` times the uncertainty.
  - `statement` has `expanded` rounded up to two significant digits, and the value rounded to the same place, with halves away from zero. With no uncertainty, it has the whole value and `± 0`.
  - Rounding `dof` down or `expanded` up ignores a miss of under one part in a billion.
  - In a statement, a value that falls short of a half by under a millionth of the last place counts as a half. `value` itself doesn't change. So a value that really is that close is rounded away from zero too, and a half can still go down if a float's rounding took more than that, as it may when the last place is beyond about the tenth digit of a number in the calculation.
- **Simulating.** `trials` is a million by default. `low` and `high` enclose the middle 95%. `agrees` means that the mean and the uncertainty both match the estimate to within 5% of its uncertainty. The same calculation, `trials` and `seed` give the same report. Keep your sending side open until it arrives, since closing it cancels your simulations.
- **Checking a certificate.** With a `coverage`, `simulate` checks that certificate, and draws each normal source that has a finite `dof` from Student's t. `expanded` is the certificate's, and `covered` is the fraction of trials within value ± `expanded`. `agrees` then means that 1 − `covered` is at most 1.2 × (1 − `coverage`). Without a `coverage`, degrees of freedom are ignored.
- **Units** are written like `g/cm^3` or `kg*m/s^2`. `g m s A K mol cd L Hz N Pa bar J W V ohm` take the prefixes `p n u µ m c d h k M G`, and `1 % ppm t ct lb oz ozt min h` take none. `degC` and `°C` stand alone, and get `unknown_unit` with a prefix, an exponent or another unit, so write a coefficient as `ppm/K`.
- **Errors.** A malformed request gets `bad_request`, and src/refusal.stet lists the other refusals. An error with no `id` member at all is the connection's last line.
- **Unreadable lines.** A connection is *established* by its first well-formed request, which is one that doesn't get `bad_request`, even if it's refused for another reason. From then on, a line that isn't JSON in UTF-8, or has no usable `id`, gets `bad_request`, and one that's over the size limit gets `line_too_long`. That reply has `"id":null` and comes in the line's place. None of the line is carried out, and the bench keeps its handles and simulations. Until it's established, such a line closes the connection.
- **Blank lines,** with nothing but spaces, tabs and carriage returns, are ignored on any connection if they're within the size limit.
- **End every request with a newline.** A last request without one is dropped, with no reply, when the bench closes its sending side.
- **Read your replies.** The system may buffer only a few hundred KB of them, and one large estimate can fill that. If the server then can't send any more for a minute, it resets the connection, and the bench loses its handles. It sees a bench's reading in steps of up to about 360 KB, so reading less than that in a minute can count as a stall.
- **A shortage of memory** doesn't close an established bench, or shorten that minute. A request gets `server_full`, or a newcomer gets it as its last line. A full server that's otherwise quiet still gives certificates, and estimates of up to 256 sources. `STET_MEMORY=64M` has room for about 80,000 measurements, or about 900 benches.

| Limit | |
|-|-|
| A request | 4,096 bytes, with 200 for a label or a name |
| A number | A 64-bit float. A result above about 1e308 is refused. One below about 1e-308 fades to zero with no warning, so (1e-200 ± 10%)² is 0 ± 0 |
| An exponent | ±99 |
| A quantity | 10,000 steps, counting each measurement and operation behind it once |
| A connection's handles, and likewise all published names | 100,000, with 2,000,000 steps between them |
| Simulations | 8 at once on a connection, each of 10,000 to 1,000,000,000 trials |

## What's proved
The proofs are about keeping track of quantities and their sources. **The figures in a reply are only tested,** apart from the zeros below, and so is a simulation's verdict. Here a *bench* is what one connection holds, and a quantity's *recipe* is the measurements and operations, or *steps*, that made it.

**Of every request,** from when it has been parsed until its reply is made. Reading and writing the JSON, and that each connection keeps a bench of its own from one line to the next, are only tested.
- No request changes or drops a quantity that the bench holds, except the one that it releases. So releasing a source leaves it in all that was derived from it. A refused request leaves the bench exactly as it was.
- Adding or subtracting quantities of different kinds, such as a mass and a length, gets `incompatible_units` or, if memory is short, `server_full`. No other sum or difference is called incompatible. Working out the kind of a unit or a result is only tested.
- Subtracting a handle from itself gives exactly zero with zero uncertainty, unless memory or a limit refuses it. An estimate reports those zeros in any unit that it accepts, even `degC`.
- Arithmetic uses the operation and the handles that were named, and an estimate or a certificate is of the handle that was named.
- An `add`, `subtract`, `multiply` or `divide` of held handles is refused only for its units, for a value or a contribution that isn't finite, or by memory or a limit. That other calls are accepted when they should be is only tested.
- A request that names a handle which the bench doesn't hold is refused.

**Of a connection.**
- Once it's established, the server never chooses to close it over a line that's unreadable or too long. A stall, a shutdown, a failed write or a crash can still end it. That no line's bytes cause one of those is only tested.
- A line that can't be parsed is never carried out. That no part of an overlong line is taken for a request is only tested.
- When it's closed for lack of room, a shutdown, a stall or a long line, the server tries to write a last line. What that says is only tested.

**Of quantities.**
- Making one from a reading below −273.15 `degC` fails with `out_of_range`, even if it's one of several in an average. That `measure` and `average` pass their readings on to that check is only tested.
- Choosing `degC` as the unit to report the sum or the difference of two readings in `degC`, whether measured or averaged, fails with `not_a_temperature`. The rule for longer calculations, and that all three calls pass the refusal on, are only tested.
- A derived quantity's value is its operation's result on its operands' values, by the same formula that a simulation uses.
- A derived quantity has exactly the sources of its operands. In a sum a source's two contributions are added, and in a difference they're subtracted. If that leaves under a trillionth of each, the contribution is exactly 0. The same rule in products and quotients is only tested.
- A simulation repeats a quantity's recipe. That has exactly the sources that the estimate counts, and each step comes after those that it uses.
- A derived quantity's recipe keeps its operands' steps unchanged, provided that no handle number is used twice (see the next section).
- A breakdown lists each of the quantity's sources once, with the label and `dof` that are in its recipe, and the largest contribution first.

**Of certificates.**
- A certificate has exactly the value and uncertainty that an estimate gives for the same handle and unit. Asking for one leaves the bench exactly as it was, and working it out can't touch anything that benches share.
- Rounding `expanded` up gives two significant digits. It never loses as much as one part in a billion, or adds as much as 1 in the last digit. Rounding the value takes at most 0.499999 of the last place from its size, and adds less than 0.500001. Getting the digits from the float, the value's sign and writing the statement are only tested.
- A source that has canceled doesn't affect `dof`. Just one case is proved: the formula gives an infinite `dof` if every source with a finite one contributes exactly 0.

**Of simulations.**
- A trial runs exactly the recipe's steps, and each has one value in that trial. So a shared source has the same draw wherever it's used.
- A simulation is answered once. What's proved is the list of those awaiting an answer: canceling one, or collecting its reply, takes it and no other off the list, and a result for one that's off the list is dropped. That `cancel` acts on that list, and that each reply is sent, are only tested.

## What's checked as it runs
The proofs about recipes rest on no handle being used twice. The counter is proved to rise, but no proof follows its numbers from one connection to another. So each calculation checks that its handle is new to its operands, and that they agree on which of their shared steps are sources. If that ever failed, it would end the connection.

## What's only tested
- Each operation's formula, the errors in products, quotients and functions, and the combined uncertainty.
- Converting between units.
- That a reading in `degC` keeps its digits, and that a temperature has the same uncertainty, breakdown, `dof`, `expanded`, verdict and `covered` in `degC` as in `K`.
- An average's mean and uncertainty, and a certificate's `dof`, `k` and `expanded`.
- That `measure`, `average` and `simulate` use the fields that they're given, and the draws, the report and its verdict, with the allowance for rounding. That includes which trials count as covered.
- Publishing, opening and withdrawing, and how much room a bench has left.
- That each unreadable or overlong line gets one reply in its place, that a blank one gets none, and when a new connection is closed.
- On the built server: that a line larger than its memory is discarded (test/long_line.stet); that a bench for which there's no room is told so (test/connection_limit.stet); the limits, that quick calls are answered while simulations run, and that simulations take fair turns (test/largest_loads.stet); that canceling or disconnecting stops the work (test/cancel.stet, which needs Linux); each request's refusal for lack of memory, and the recovery from it (test/low_memory_refusals.stet); and that a shortage of memory doesn't end an established connection (test/low_memory_keeps_benches.stet and test/low_memory_keeps_a_crowd.stet), which rests on measured sizes.

## The code
- `wire` reads lines and sends replies in little memory. `talk`, `protocol` and `calls` read a request and carry it out.
- `quantity`, `recipes`, `steps`, `dimension` and `units` do the arithmetic, and `estimate` reports it.
- `readings` averages readings. It and `units` use `exact` to work on a number's decimal digits. `certificate` takes its factor from `student`, and its line from `statement`.
- `trial` and `simulation` do the sampling, and allow for `rounding`. `board` and `jobs` run it in the background.
- `bench` holds one connection's quantities, and `catalog` the published ones, each within a `quota`. `memory` says whether the process has room for more.
