# Reviews

## 2027-01-08, of a18dcbd
One bug was found, and it takes an extreme input. Everything below was seen on the built server.

### What was tried, and held
- **Figures.** README.md's three sessions, byte for byte. 16,000 certificates of random calculations on shared sources, in `K` and `degC`, against an 80-digit model. `k` at eight coverages for every `dof` below 400, and for 1,000, 100,000, a million and infinity, against another formula. Odd units, absolute zero, and a float's largest and smallest numbers.
- **Lines.** 150,000 damaged requests on one connection, which each got one reply. Repeated fields, nulls, a half-closed connection, and lines around 4,096 bytes that arrived in two pieces.
- **Benches.** A stranger using another's handle, 30 benches publishing one name at once, a shutdown during simulations, and 48 benches silent for over a minute on a full server.
- **Load.** 100,000 handles, 4,999 sources with the longest labels, 800 simulations at once, and 50,000 simulations canceled as soon as they were sent. Another bench's quick call never took over 50 ms.

### Bug: a certificate that covers far too little can pass its check
On a fresh server:

    {"id":1,"op":"measure","value":0,"uncertainty":40,"unit":"1"}
    {"id":2,"op":"exp","handle":1}
    {"id":3,"op":"simulate","handle":2,"coverage":0.6827,"seed":1}

- **The right answer** is `covered` 0.537 and `agrees: false`. README.md says that `covered` is the fraction of trials within value ± `expanded`, here 1 ± 40. That's the chance that the source is below ln 41, which is Φ(ln 41 / 40).
- **The program** gave `covered` 0.676715 and `agrees: true`. NOTES.md allows for rounding, but a result near 41 is rounded by about 1e-13, and 14% of the trials were counted in from outside, some by millions.
- **Likewise,** (1 ± 0.5)^99 at 0.6827 agrees with 0.646 where 0.532 is right, and exp(0 ± 100) at 0.8 agrees with 0.825 where 0.519 is right. At the default coverage, exp(0 ± 100) disagrees, as it should, but still shows 0.825. exp(0 ± 20) and (1 ± 0.2)^99 are right, so an ordinary calibration is unlikely to meet this.

### For the owner to decide
These follow the rules as they're written, but could hurt a user. The worst is first.

1. **`degC` gives corrections and differences that are 273 degrees out, with no warning.** This is NOTES.md's open question. 20.1 ± 0.05 `degC` plus a correction of −0.15 ± 0.12 `degC` is certified as `(293.10 ± 0.26) degC`. 20.5 minus 20.1 is `(-272.75 ± 0.15) degC`. Simulations agree with both. T − T is `(0 ± 0) degC`, but that times an exact 1 is `(-273.15 ± 0) degC`, and so is (T + c) − (T + c) if the sum is made twice. Should any of these be refused?
2. **A certificate can say `± 0` of something uncertain.** (0 ± 2) `ppm/K` times (0 ± 0.5) `K`, an ordinary temperature term, is certified as `(0 ± 0) ppm`. Its uncertainty is 1 ppm. Estimates are to first order, and only `simulate` shows the loss. Ten equal readings also give `± 0`, as README.md warns. Should `certify` warn?
3. **Any bench can replace a published reference.** A second connection withdrew a 100 g reference and published 99 g under its name. The next bench to open it got 99 g, and nobody was told. Should only its publisher be able to withdraw a name while connected?
4. **A half can be rounded down in a statement,** since it's rounded from the digits that `value` shows. 20.11 ± 0.05 `degC` plus an exact 0.025 `K` has `value` 20.13499999999997 and gives `(20.13 ± 0.10) degC`, where a reading of 20.135 gives 20.14. That correction did so for 400 of 1,000 readings. In `lb`, `oz`, `ozt` and `min` it takes no calculation: 0.605 ± 0.05 `lb` gives `(0.60 ± 0.10) lb`, and an exact one `(0.6049999999999999 ± 0) lb`. Should a value have the same tolerance for rounding as `expanded` has?
5. **A source that cancels in a quotient can leave a trace, and then sets `dof`,** which strains rule 14. With b the `average` of 0.31 and 0.37 in `1`, an exact 3.3 `g` × b / b has `dof` 1, `k` 13.97 and `(3.30000000000000030 ± 0.00000000000000056) g`. With 1.1 `g` it's `(1.1 ± 0) g`. Giving the 3.3 `g` an uncertainty of 1 µg hides the trace.
6. **A bench that leaves megabytes of replies unread for a minute is closed, and loses its handles.** It sent 30 estimates of 2,000 sources each, and read 75 s later. That's the listener's own limit, but NOTES.md only says that a silent connection is kept indefinitely.

## 2027-01-08, of 5648a94
This looked where the review above didn't. The code is the same, so that one's bug and points still stand. One more bug was found, and it takes a server whose memory is already full. Everything below was seen on the built server.

### What was tried, and held
- **Simulations against theory.** `covered`, `low` and `high` for each distribution, with `dof` from 1 to 1.7e308, at four coverages and with uneven numbers of trials. A billion trials, and 2,000 neighboring seeds. 8,400 simulations of 28 identities whose errors cancel, such as ln ab − ln a − ln b, which all agreed. 400 pairs in `K` and `°C`.
- **Readings and fields.** All 217 units and prefixed units. 60,000 readings in `degC` read back, and 3,000 averages against exact fractions. The largest ids and seeds, JSON nested 2,000 deep, and odd exponents and labels.
- **Long use.** 10,000 cancels that raced a simulation's end, with its id used again at once. Two million handles made and released, and 12,000 benches that published and then vanished during a simulation, with no growth in memory or open files. A catalog of 100,000 names.
- **Floods.** Eight benches streaming the costliest quick calls, bad lines or an endless line. Another bench's quick call never took 10 ms.

### Bug: a shortage of memory can cost a bench its connection and all its handles
Start the server with `STET_MEMORY=64M`, as test/shortage.stet does. To *fill* it, repeat `{"id":1,"op":"measure","value":1,"uncertainty":1,"unit":"g"}` on a connection until it's refused, and then on new connections, until one's first request is refused. That takes about six. Keep them all open.

- **A silent bench.** Fill the server. Then connect more benches, one at a time, that each send `{"id":1,"op":"certify","handle":0}`, read the refusal and stay connected.
- **Small estimates.** Publish a sum of 256 measurements of 1 ± 0.1 in `1`, each with a label of 200 `\u0001`s, and open it on four benches. Fill the server. Each of the four then sends 20 estimates of it in one write, and reads 5 s later.
- **The right answer** is that newcomers or requests get `server_full`, and no established bench is closed. NOTES.md says that when memory is short "the bench keeps what it holds", and that a silent connection is kept indefinitely. README.md says that "a shortage of memory doesn't end a connection". The second input also breaks rule 9.
- **The program,** on the first input, reset one of the benches that had filled it, after 656 to 682 newcomers, in three runs of three. That bench had sent nothing more, and lost its 16,443, 81,860 or 16,385 handles. On the second, it reset all four benches. With two benches it reset one, and with ten, nine.
- **How far it goes.** With short labels, 50 benches that each sent 300 estimates were all kept. With no labels and 80 benches that sent 500, seven were stopped in one run of four. The second input needs no filling if there are 100 benches, of which 14 were reset. At `256M`, the first input lost no bench, and newcomers were turned away after about 2,200.

### For the owner to decide
1. **With two or three readings, a sound certificate may be impossible to check.** The root of the `average` of 20.1 and 20.3 `degC`, divided first by an exact 1 `K`, got `undefined_trial` at coverage 0.9545 with each of 40 seeds. With 20.1, 20.9 and 20.5, it did with 11 of 40. README.md warns of roots and logarithms, but the usual formula for water's vapor pressure, exp(AT² + BT + C + D/T), has neither, and fails too on those two readings. Should such a trial count as a miss?
2. **The allowance for rounding can turn a verdict when an uncertainty is in a value's 16th digit.** A rectangular 0 ± 0.000001 `s`, at coverage 0.6827 with seed 1, has `covered` 0.577 and disagrees, as it should. With a value of 1800000000 `s`, as a timestamp has, it has 0.757 and agrees. Should a report say when rounding decided it?
3. **A last request with no newline is dropped with no reply.** A bench sent a whole `withdraw` without one, and closed its sending side. It got nothing back, and the name stayed published. Should it be told?
4. **A flood of blank lines holds back that bench's own replies.** A simulation of 20 ms was answered only when a 5 s flood at full speed ended. 400 KB of them a second did no harm, and other benches weren't slowed. Is that worth mending?
