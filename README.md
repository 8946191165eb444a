# Film Thickness From Color

This server measures transparent coatings on a wafer from how strongly they reflect different colors. An instrument connects over TCP and sends the readings of each spot, with the optical properties of the layers there. The server works out the interference in those layers, and searches for the thicknesses that fit.

Several thicknesses can look alike. A spot whose readings settle the matter is *clear*, and is answered as soon as its search ends. A *doubtful* spot waits until the wafer is closed, when its clear neighbors may choose among its own fits. The last reply is a map that counts every spot and says how even the coating is.

The server has no sign-in and saves nothing. A connection sees only its own wafer.

## Measuring a wafer

Build the server and start it:

```sh
stet build
tmp/main --listen 127.0.0.1:9000
```

Then, in another bash, send it two spots of oxide on silicon. `center` was read at three colors, and `east` at only one.

```sh
exec 3<>/dev/tcp/127.0.0.1/9000
cat >&3 <<'END'
{"call":"open","wafer":"lot7-03"}
{"call":"measure","spot":"center","x_mm":0,"y_mm":0,"sample":{"wavelengths_nm":[400,480,640],"reflectance":[0.3406,0.1272,0.2694],"noise":0.001,"layers":[{"name":"oxide","material":{"n":[1.46]},"min_nm":0,"max_nm":350}],"substrate":{"n":[3.88],"k":[0.02]}}}
{"call":"measure","spot":"east","x_mm":40,"y_mm":0,"sample":{"wavelengths_nm":[640],"reflectance":[0.266],"noise":0.001,"layers":[{"name":"oxide","material":{"n":[1.46]},"min_nm":0,"max_nm":350}],"substrate":{"n":[3.88],"k":[0.02]}}}
{"call":"close"}
END
sed '/"reply":"map"/q' <&3
```

It prints these replies. The second and third may come in either order.

```json
{"reply":"opened","wafer":"lot7-03"}
{"reply":"measured","spot":"center","thickness_nm":{"oxide":265.0106},"uncertainty_nm":{"oxide":0.548},"guided_by":[],"fits":[{"thickness_nm":{"oxide":265.0106},"misfit":0.0424}],"partial_search":false}
{"reply":"doubtful","spot":"east","fits":[{"thickness_nm":{"oxide":46.8449},"misfit":0},{"thickness_nm":{"oxide":266.023},"misfit":0},{"thickness_nm":{"oxide":172.0179},"misfit":0}],"partial_search":false}
{"reply":"measured","spot":"east","thickness_nm":{"oxide":266.023},"uncertainty_nm":{"oxide":0.9245},"guided_by":["center"],"fits":[{"thickness_nm":{"oxide":46.8449},"misfit":0},{"thickness_nm":{"oxide":266.023},"misfit":0},{"thickness_nm":{"oxide":172.0179},"misfit":0}],"partial_search":false}
{"reply":"map","wafer":"lot7-03","counts":{"submitted":2,"measured":2,"ambiguous":0,"failed":0,"canceled":0},"layers":[{"layer":"oxide","spots":2,"mean_nm":265.5168,"min_nm":265.0106,"max_nm":266.023,"std_dev_nm":0.7159,"nonuniformity_percent":0.1906}],"spots":[{"spot":"center","x_mm":0,"y_mm":0,"status":"measured","thickness_nm":{"oxide":265.0106},"guided":false},{"spot":"east","x_mm":40,"y_mm":0,"status":"measured","thickness_nm":{"oxide":266.023},"guided":true}]}
```

`center` is clear, at 265 nm. The one reading of `east` fits 47, 172 and 266 nm equally well, so it's doubtful at first. After the `close`, `center` backs the last of those, and `east` is measured at its own 266 nm. For a wafer with every kind of answer, send demo/wafer.jsonl in the same way.

## The protocol

Each call and each reply is one JSON object and a newline. A connection has one wafer open at a time, and the instrument needn't wait for one reply before it sends the next call.

### Calls

| `call` | Its fields | What it does |
|-|-|-|
| `open` | `wafer`, and optionally `criteria` | It opens a wafer of that name. |
| `measure` | `spot`, `x_mm`, `y_mm` and `sample` | It submits a spot. |
| `cancel` | `spot` | It gives up on a spot that has no answer yet. |
| `close` | None | It has the doubtful spots answered, and then the map sent. |

`open` may change any of these defaults: `"criteria":{"max_uncertainty_nm":10,"neighbor_radius_mm":50,"neighbor_tolerance_nm":20}`.

A `sample` has these fields:

- `wavelengths_nm` lists the colors, and `reflectance` has the fraction that was reflected at each. `noise` is the standard deviation of one reading.
- `layers` go from the air down, and each has a `name`, a `material`, a `min_nm` and a `max_nm`. Its thickness is sought between those limits. If they're equal, the thickness is known, and replies leave it out. At least one layer must be sought, and no two may share a name.
- `substrate` and each `material` have `n`, the refractive index, and `k`, the extinction coefficient. Each is a list of one value, or of one for each wavelength. `k` is 0 if it's left out.
- If the lamp drifts, give the sample a `gain_tolerance`. Its readings are then taken as one gain times the calculated reflectance, and the gain is within that much of 1.
- If a film's index varies, give its layer an `n_tolerance`. One shift, within that much of 0, is then added to its `n` at every wavelength. A known layer may have one, but the substrate may not.

Use those two tolerances, and not a larger `noise`, for errors of calibration. Each is a hard limit and also counts as three standard deviations, and the uncertainties allow for them.

To skip a dead or saturated pixel, put `null` for its reading, as in `"reflectance":[0.3406,null,0.2694]`. The spot is answered as if that wavelength had been cut out. Leave the wavelength and its `n` and `k` in their lists, where they must still be valid. A sample needs at least one reading, and a `null` anywhere else in it is a `bad_sample`.

A bare `NaN`, `Infinity` or `-Infinity` in a sample is a `bad_sample` too, even in place of a reading. The `detail` names the value and says that it `is not a finite number`.

### Ranges

A value that's out of range fails its spot with `bad_sample` if it's inside the `sample`. Anywhere else, the call is refused with `bad_call`.

| Value | Its range |
|-|-|
| The name of a wafer, a spot or a layer | 1 to 64 bytes of UTF-8 |
| `x_mm` and `y_mm` | −10,000 to 10,000 |
| A reading | −0.5 to 1.5 |
| A wavelength | 10 to 100,000 nm |
| `noise` | 0.000001 to 1 |
| `n` | 0.01 to 100 |
| `k` | 0 to 200 |
| `min_nm`, `max_nm`, `max_uncertainty_nm` and `neighbor_tolerance_nm` | 0 to 1,000,000 |
| `neighbor_radius_mm` | 0 to 100,000 |
| `gain_tolerance` | 0 to 0.2 |
| `n_tolerance` | 0 to 0.2, and at most half of the layer's lowest `n` |

A sample may have 4,096 wavelengths, skipped or not, and 8 layers. A line may have 1 MiB, and a wafer 10,000 spots.

### Replies

Each spot gets one of the first four replies as its answer. Answers come in any order, and name their `spot`.

| `reply` | What it says |
|-|-|
| `measured` | It gives `thickness_nm` and `uncertainty_nm` (three standard deviations) by layer. `guided_by` names the neighbors that chose the fit, and is empty for a clear spot. |
| `ambiguous` | The `reason` is `several_fits`, `partial_search`, or `loose_fit` if the uncertainty is over `max_uncertainty_nm`. |
| `failed` | The `reason` is `bad_sample`, `no_fit`, `partial_search` or `server_error`, and `detail` may say more. |
| `canceled` | A `cancel` came before any other answer. |
| `doubtful` | The spot needs its neighbors, so its answer will come after `close`. |
| `opened` | The wafer is open. |
| `map` | This is a wafer's last reply. It has `counts`, and the position, status and thickness of all its `spots`. For each of its `layers` it has the mean, minimum, maximum, standard deviation and `nonuniformity_percent`, which is half the range over the mean. |
| `refused` | The call changed nothing, and submitted no spot. The `reason` is `bad_call`, `line_too_long`, `no_open_wafer`, `wafer_already_open`, `duplicate_spot`, `too_many_spots`, `backlog_full`, `no_such_spot` or `already_answered`. It may have a `spot` or a `detail`. |
| `goodbye` | The connection is ending. The `reason` is `server_full`, `shutting_down`, `idle` or `line_too_long`. |

`measured`, `ambiguous` and `doubtful` list all the equally good `fits` that were found, best first. A fit's `misfit` is its root-mean-square error over the noise, with a term added for its gain and each shift. NOTES.md has the formulas.

If `partial_search` is true, the layers' ranges and tolerances were too wide, or held too many fits, to search in a few seconds, and there may be other fits. Each `n_tolerance` multiplies the work, so three sought layers that all have one usually get a partial search. A whole search for one film is promised from 400 to 800 nm only.

A `measured` reply, each listed fit and each measured spot in the map have `gain`, and `n_shift` by layer, for whatever had a tolerance: `"gain":0.9904,"n_shift":{"nitride":-0.0403}`. To show when to recalibrate, the map sums them up over the measured spots that have them: `"gain":{"spots":3,"mean":1.0033,"min":0.9904,"max":1.0196},"n_shift":{"nitride":{"spots":1,"mean":-0.0403,"min":-0.0403,"max":-0.0403}}`. Each is left out where there's none.

### Clear spots and their neighbors

A spot with several fits is still clear if the best one's own uncertainty covers all the others. The uncertainty is then widened to cover the thicknesses that tie with the best fit around each of them. If that takes it past `max_uncertainty_nm`, the spot is doubtful.

A doubtful spot's neighbors are the nearest eight clear spots that are closer than `neighbor_radius_mm` and measured layers of the same names. Equal distances go by the spots' names. A neighbor backs a fit if it's within `neighbor_tolerance_nm` of it in every sought layer. A fit is chosen if over half of the neighbors back it and none backs another.

Distances compare just as they do on paper, for positions and a radius of up to four decimal places. Finer ones are first rounded to four places, though the map gives positions as they were sent.

### The backlog

A wafer may have 64 MiB of samples unanswered at a time.

- A `measure` that doesn't fit waits while searches may still make room. The calls behind it wait too, in order, even a `cancel`. Answers keep coming, and that time doesn't count as silence.
- Doubtful spots stay in the backlog until `close`. A `measure` is refused with `backlog_full` only if they leave no room for it by themselves. From then on the order of sending can matter: a spot that comes too late is refused even if it would be clear, and so guides no other.
- An instrument may send 64 MiB of calls before it has to read replies. If it sends more without reading, each side may wait for the other. One that reads its replies as they come may send a whole wafer at any speed.

## Known limits

- Neighbors can hide a real defect at a doubtful spot. If it's really 172 nm, but 266 nm fits as well and its neighbors are 265 nm, it's measured at 266 nm. Its reply still lists both fits, and the map marks it `guided`.
- A wafer whose searches are all partial measures nothing, since it has no clear spot to guide the rest.
- Even a whole search can miss a shallow dip, chiefly where two layers, or a layer and its shift, make up for each other almost exactly. The uncertainty may then leave out the ties around that dip.
- Rarely, one flat dip is listed as two fits, or a flat valley as several.
- Two dips under 0.1 nm apart count as one fit, so the other can lie up to 0.1 nm outside the uncertainty.
- A film just past its `min_nm` or `max_nm` is measured at that limit, with no warning.
- A last line with no newline is dropped. If it was the `close`, no map comes.
- After a refused `close`, the next `open` is refused too, and the next wafer's spots join the open one.
- `nan` and `-NaN` are a `bad_call`, so their spot isn't on the map.

## What's proved, and what's only tested

The proofs are about how the server judges and reports the fits that its search finds. They don't show that there's no other fit, or that the server never panics or hangs. A search that panics fails its spot with `server_error`.

These are proved:

- **Calls.** On an open wafer, a well-formed call is refused only for a true reason, and then it changes nothing. A `measure` waits only if it doesn't fit in the backlog and a search hasn't ended. An accepted spot fails as a `bad_sample`, or is queued with its own sample, less just the skipped wavelengths.
- **Answers.** A spot gets at most one answer, which never changes. A cancel answers its own spot, and takes no other's search off the queue.
- **The map.** A closed wafer gets one map, as soon as every spot has its answer. It lists and counts each spot once, with its position and that answer.
- **Fits.** A spot's `fits` are the best one found and every distinct one found that ties with it, each with its true misfit. None is listed if the readings don't support the best.
- **Measured spots.** A spot is measured at one of its own fits. Without guides, that's the best one, the search wasn't partial, and the others lie within its uncertainty before rounding. With guides, the neighbors were picked and the fit chosen as described above, and `guided_by` names just its backers.
- **Doubtful spots.** A spot is `doubtful` just when it would otherwise get `several_fits` or `partial_search`. Unless it's canceled, it's queued again with all the clear spots, once the wafer is closed and every first search has ended.
- **Replies.** A reply has the numbers that were worked out for its spot, but for rounding, under the right layers' names. It's handed to the connection unchanged.

One rule is checked on every call, and it's proved that the check can't be skipped. Before a spot is called measured, the very thicknesses, gain and shifts that will be sent are compared with its own readings and tolerances.

These are only tested:

- The optics are compared with textbook cases and a separate matrix method. The proofs about fits rely on them.
- The search and the uncertainties are compared with scans of one or two sought layers, and the search with known thicknesses for three. Tests also check that a fit has its best gain, and stays within its limits.
- Tests check that a good spot is measured, that any other gets the right reason, and that an uncertainty is within `max_uncertainty_nm`.
- Tests check that every queued search is run and reported unchanged, that a cancel stops it, and that order and timing change no answer.
- Reading and writing JSON, which samples are bad, a position's digits, the criteria's way to the searches, the map's statistics, the sizes of the quotas, timeouts and shutting down all rest on tests alone.
