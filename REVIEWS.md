# Reviews

## 2027-01-08, of a18dcbd
One bug was found, and it takes an extreme input. Everything below was seen on the built server.

### What was tried, and held
- **Figures.** README.md's three sessions, byte for byte. 16,000 certificates of random calculations on shared sources, in `K` and `degC`, against an 80-digit model. `k` at eight coverages for every `dof` below 400, and for 1,000, 100,000, a million and infinity, against another formula. Odd units, absolute zero, and a float's largest and smallest numbers.
- **Lines.** 150,000 damaged requests on one connection, which each got one reply. Repeated fields, nulls, a half-closed connection, and lines around 4,096 bytes that arrived in two pieces.
- **Benches.** A stranger using another's handle, 30 benches publishing one name at once, a shutdown during simulations, and 48 benches silent for over a minute on a full server.
- **Load.** 100,000 handles, 4,999 sources with the longest labels, 800 simulations at once, and 50,000 simulations canceled as soon as they were sent. Another bench's quick call never took over 50 ms.

### Bug: a certificate that covers far too little can pass its check
On a fresh server:

    {"id":1,"op":"measure","value":0,"uncertainty":40,"unit":"1"}
    {"id":2,"op":"exp","handle":1}
    {"id":3,"op":"simulate","handle":2,"coverage":0.6827,"seed":1}

- **The right answer** is `covered` 0.537 and `agrees: false`. README.md says that `covered` is the fraction of trials within value ± `expanded`, here 1 ± 40. That's the chance that the source is below ln 41, which is Φ(ln 41 / 40).
- **The program** gave `covered` 0.676715 and `agrees: true`. NOTES.md allows for rounding, but a result near 41 is rounded by about 1e-13, and 14% of the trials were counted in from outside, some by millions.
- **Likewise,** (1 ± 0.5)^99 at 0.6827 agrees with 0.646 where 0.532 is right, and exp(0 ± 100) at 0.8 agrees with 0.825 where 0.519 is right. At the default coverage, exp(0 ± 100) disagrees, as it should, but still shows 0.825. exp(0 ± 20) and (1 ± 0.2)^99 are right, so an ordinary calibration is unlikely to meet this.

### For the owner to decide
These follow the rules as they're written, but could hurt a user. The worst is first.

1. **`degC` gives corrections and differences that are 273 degrees out, with no warning.** This is NOTES.md's open question. 20.1 ± 0.05 `degC` plus a correction of −0.15 ± 0.12 `degC` is certified as `(293.10 ± 0.26) degC`. 20.5 minus 20.1 is `(-272.75 ± 0.15) degC`. Simulations agree with both. T − T is `(0 ± 0) degC`, but that times an exact 1 is `(-273.15 ± 0) degC`, and so is (T + c) − (T + c) if the sum is made twice. Should any of these be refused?
2. **A certificate can say `± 0` of something uncertain.** (0 ± 2) `ppm/K` times (0 ± 0.5) `K`, an ordinary temperature term, is certified as `(0 ± 0) ppm`. Its uncertainty is 1 ppm. Estimates are to first order, and only `simulate` shows the loss. Ten equal readings also give `± 0`, as README.md warns. Should `certify` warn?
3. **Any bench can replace a published reference.** A second connection withdrew a 100 g reference and published 99 g under its name. The next bench to open it got 99 g, and nobody was told. Should only its publisher be able to withdraw a name while connected?
4. **A half can be rounded down in a statement,** since it's rounded from the digits that `value` shows. 20.11 ± 0.05 `degC` plus an exact 0.025 `K` has `value` 20.13499999999997 and gives `(20.13 ± 0.10) degC`, where a reading of 20.135 gives 20.14. That correction did so for 400 of 1,000 readings. In `lb`, `oz`, `ozt` and `min` it takes no calculation: 0.605 ± 0.05 `lb` gives `(0.60 ± 0.10) lb`, and an exact one `(0.6049999999999999 ± 0) lb`. Should a value have the same tolerance for rounding as `expanded` has?
5. **A source that cancels in a quotient can leave a trace, and then sets `dof`,** which strains rule 14. With b the `average` of 0.31 and 0.37 in `1`, an exact 3.3 `g` × b / b has `dof` 1, `k` 13.97 and `(3.30000000000000030 ± 0.00000000000000056) g`. With 1.1 `g` it's `(1.1 ± 0) g`. Giving the 3.3 `g` an uncertainty of 1 µg hides the trace.
6. **A bench that leaves megabytes of replies unread for a minute is closed, and loses its handles.** It sent 30 estimates of 2,000 sources each, and read 75 s later. That's the listener's own limit, but NOTES.md only says that a silent connection is kept indefinitely.
