# Measurements with shared uncertainty

A TCP calculation server whose handles are measured quantities that remember their sources of error. Benches do arithmetic on the handles, and errors that readings share add or cancel as they should. `estimate` answers at once, with a ranked breakdown. `simulate` checks that answer by random sampling, in the background.

    stet build
    tmp/main --listen 127.0.0.1:7000

There's no sign-in and nothing is saved, so keep it on a trusted network.

## A session
Each request and reply is one line of JSON. Here a weight is compared with a 100 g reference, on a fresh server. Subtracting the reference again cancels its error, and leaves only the reading's.

    > {"id":1,"op":"measure","value":100,"uncertainty":0.00004,"unit":"g","label":"reference"}
    < {"id":1,"result":{"handle":1}}
    > {"id":2,"op":"measure","value":0.25,"uncertainty":0.03,"unit":"mg","label":"reading"}
    < {"id":2,"result":{"handle":2}}
    > {"id":3,"op":"add","left":1,"right":2}
    < {"id":3,"result":{"handle":3}}
    > {"id":4,"op":"estimate","handle":3,"unit":"mg"}
    < {"id":4,"result":{"value":100000.25,"uncertainty":0.05,"unit":"mg","breakdown":[{"source":1,"label":"reference","contribution":0.04,"share":0.6400000000000001},{"source":2,"label":"reading","contribution":0.03,"share":0.36}]}}
    > {"id":5,"op":"subtract","left":3,"right":1}
    < {"id":5,"result":{"handle":4}}
    > {"id":6,"op":"release","handle":1}
    < {"id":6,"result":{}}
    > {"id":7,"op":"simulate","handle":4,"trials":1000000000}
    > {"id":8,"op":"estimate","handle":4,"unit":"mg"}
    < {"id":8,"result":{"value":0.24999999999331113,"uncertainty":0.03,"unit":"mg","breakdown":[{"source":2,"label":"reading","contribution":0.03,"share":1},{"source":1,"label":"reference","contribution":0,"share":0}]}}
    > {"id":9,"op":"cancel","request":7}
    < {"id":7,"error":{"code":"canceled","message":"the simulation was canceled"}}
    < {"id":9,"result":{}}
    > {"id":10,"op":"simulate","handle":4,"unit":"mg","seed":1}
    < {"id":10,"result":{"agrees":true,"mean":0.2500257874156704,"uncertainty":0.02998215379754828,"low":0.19112833352560518,"high":0.30866833088068896,"unit":"mg","trials":1000000,"seed":1}}

## Calls
Every request has an integer `id` and an `op`. Its reply has the same `id`, and a `result` or an `error`. Replies come in order, except that a simulation's comes when it ends. Fields in brackets are optional.

| `op` | Fields | Result |
|-|-|-|
| `measure` | `value`, `uncertainty`, `unit`, [`distribution`], [`label`] | `handle` |
| `add`, `subtract`, `multiply`, `divide` | `left`, `right` | `handle` |
| `power` | `handle`, `exponent` (a whole number) | `handle` |
| `sqrt`, `exp`, `ln` | `handle` | `handle` |
| `estimate` | `handle`, [`unit`] | `value`, `uncertainty`, `unit`, `breakdown` |
| `simulate` | `handle`, [`unit`], [`trials`], [`seed`] | `agrees`, `mean`, `uncertainty`, `low`, `high`, `unit`, `trials`, `seed` |
| `cancel` | `request` (a simulation's `id`) | |
| `release` | `handle` | |
| `publish` | `name`, `handle` | |
| `open` | `name` | `handle` |
| `withdraw` | `name` | |

- **Measuring.** Each `measure` is a new, independent source. `uncertainty` is a standard deviation in the same unit as the value, and 0 makes an exact constant. `distribution` is `normal` (the default), `rectangular` or `triangular`, and only sets the shape: for rectangular limits of ±a, give a/√3.
- **Sharing.** A handle belongs to its connection, and goes with it. To use one reference weight on several benches, `publish` it once and `open` it on each.
- **Estimating.** The uncertainty is to first order. A breakdown names each source by the handle that `measure` gave it, with its signed `contribution` and its `share` of the variance. Results are in SI base units unless you give a `unit`.
- **Simulating.** `trials` is a million by default. `low` and `high` enclose the middle 95%. `agrees` means that the mean and the uncertainty both match the estimate to within 5% of its uncertainty. The same calculation, `trials` and `seed` give the same report. Keep your sending side open until it arrives, since closing it cancels your simulations.
- **Units** are written like `g/cm^3` or `kg*m/s^2`. `g m s A K mol cd L Hz N Pa bar J W V ohm` take the prefixes `p n u µ m c d h k M G`, and `1 % ppm t ct lb oz ozt min h` take none. Give temperatures in `K`.
- **Errors.** A malformed request gets `bad_request`, and src/refusal.stet lists the other refusals. An error with no `id` is the connection's last line.

| Limit | |
|-|-|
| A request | 4,096 bytes, with 200 for a label or a name |
| An exponent | ±99 |
| A quantity | 10,000 steps, counting each measurement and operation behind it once |
| A connection's handles, and likewise all published names | 100,000, with 2,000,000 steps between them |
| Simulations | 8 at once on a connection, each of 10,000 to 1,000,000,000 trials |

## What's proved
These are about the calculating code. That each request reaches it with the right operands, and that its answer is written out correctly, is only tested.
- A quantity minus itself is exactly zero with zero uncertainty, and an estimate reports those zeros in any unit that it accepts.
- A sum or a difference is refused as incompatible exactly when the two dimensions differ. Working out a dimension from a written unit, or through products and powers, is only tested.
- A derived quantity has exactly the sources of its operands. In a sum a source's two contributions are added, and in a difference they're subtracted.
- Releasing a handle, or adding one, leaves every other handle's quantity exactly as it was.
- A breakdown lists each of the quantity's sources once, with the largest contribution first. The figures beside them are only tested.
- Canceling takes a simulation off the list of those to be answered, and a result for one that's off the list is dropped.

The rest is only tested. That includes errors in products, quotients and functions, the combined uncertainty, sampling and its verdict, publishing, keeping benches apart, the limits, and that quick calls are answered while simulations run. Refusals for lack of memory were only tried by hand.

## The code
- `talk`, `protocol` and `calls` read a request and carry it out.
- `quantity`, `steps`, `dimension` and `units` do the arithmetic, and `estimate` reports it.
- `trial` and `simulation` do the sampling. `board` and `jobs` run it in the background.
- `bench` holds one connection's quantities, and `catalog` the published ones, each within a `quota`.
