# Film Thickness From Color

A TCP server that fits coating thicknesses to the light that a wafer's spots reflect. An instrument sends a call for each spot, without waiting for answers. Clear spots are answered as their searches finish. When the wafer is closed, they guide the doubtful ones, and a map says how even the coating is.

## Running it

    stet build
    tmp/main --listen 127.0.0.1:9000

Then, in another bash, send it a wafer of seven spots:

    exec 3<>/dev/tcp/127.0.0.1/9000
    cat demo/wafer.jsonl >&3
    sed '/"reply":"map"/q' <&3

The spot `east` was read at one color, so 45, 172 and 262 nm fit it equally well. Its neighbor `center` is clearly 265 nm, so `east` is measured at its own 262.

The server has no sign-in and saves nothing. A connection sees only its own wafer.

## The protocol

Each call and each reply is one JSON object and a newline. A connection has one wafer open at a time.

    {"call":"open","wafer":"lot7-03"}
    {"call":"measure","spot":"east","x_mm":40,"y_mm":0,"sample":{"wavelengths_nm":[633],"reflectance":[0.271],"noise":0.001,"layers":[{"name":"oxide","material":{"n":[1.46]},"min_nm":0,"max_nm":350}],"substrate":{"n":[3.88],"k":[0.02]}}}
    {"call":"cancel","spot":"east"}
    {"call":"close"}

- `reflectance` is a fraction for each wavelength, and `noise` is the standard deviation of one reading.
- To skip a dead or saturated pixel, put `null` for its reading: `"wavelengths_nm":[400,480,560,640],"reflectance":[0.3406,0.1272,null,0.2694]`. The spot is answered as if that wavelength had been cut out. Leave the wavelength and its `n` and `k` in their lists, where they must still be valid. A sample needs at least one reading, and a `null` anywhere else in it is a `bad_sample`.
- `layers` go from the air down. Each is searched from `min_nm` to `max_nm`. If those are equal, the layer is known, and replies leave it out.
- `n` and `k` are the refractive index and the extinction coefficient. Each has one value, or one for each wavelength. `k` is 0 if it's left out.
- If the lamp drifts, give the sample a `gain_tolerance`, from 0 to 0.2. Its readings are then taken as one gain times the calculated reflectance, within that much of 1.
- If a film's index varies, give its layer an `n_tolerance`, from 0 to 0.2 and at most half of its lowest `n`. One shift, within that much of 0, is then added to its `n` at every wavelength. A known layer may have one, but the substrate may not.
- Use those two, and not a larger `noise`, for errors of calibration. Each is a hard limit and also counts as three standard deviations, and the uncertainties allow for them.
- A bare `NaN`, `Infinity` or `-Infinity` in a `sample` fails its spot with `bad_sample`, and the `detail` names the value and says that it `is not a finite number`. That goes for a reading too: only a real `null` is skipped.
- `open` may change any of these defaults: `"criteria":{"max_uncertainty_nm":10,"neighbor_radius_mm":50,"neighbor_tolerance_nm":20}`.
- Distances compare just as they do on paper, for positions and a radius of up to four decimal places. Finer ones are first rounded to four places, though the map gives positions as they were sent.

Each spot gets one of the first four replies as its answer. Answers come in any order, and name their `spot`.

| `reply` | What it says |
|-|-|
| `measured` | `thickness_nm` and `uncertainty_nm` (three standard deviations) by layer. `guided_by` names the neighbors that chose the fit, and is empty for a clear spot. |
| `ambiguous` | The `reason` is `several_fits`, `partial_search`, or `loose_fit` if the uncertainty is too large. |
| `failed` | The `reason` is `bad_sample`, `no_fit`, `partial_search` or `server_error`, and `detail` may say more. |
| `canceled` | A `cancel` came before any other answer. |
| `doubtful` | The spot needs its neighbors, so its answer will come after `close`. |
| `opened` | The wafer is open. |
| `map` | A wafer's last reply. It has `counts`, the status and thickness of all its `spots`, and for each of its `layers` the mean, minimum, maximum, standard deviation and `nonuniformity_percent`, which is half the range over the mean. |
| `refused` | The call changed nothing, and submitted no spot. The `reason` is `bad_call`, `line_too_long`, `no_open_wafer`, `wafer_already_open`, `duplicate_spot`, `too_many_spots`, `backlog_full`, `no_such_spot` or `already_answered`. |
| `goodbye` | The connection is ending. The `reason` is `server_full`, `shutting_down`, `idle` or `line_too_long`. |

A `measured` reply, each listed fit and each measured spot in the map have `gain`, and `n_shift` by layer, for whatever had a tolerance: `"gain":0.9904,"n_shift":{"nitride":-0.0403}`. To show when to recalibrate, the map sums them up over the measured spots that have them: `"gain":{"spots":3,"mean":1.0033,"min":0.9904,"max":1.0196},"n_shift":{"nitride":{"spots":1,"mean":-0.0403,"min":-0.0403,"max":-0.0403}}`. Each is left out where there's none.

A spot with several fits is still clear if the best one's own uncertainty covers all the others. It's then widened to cover the thicknesses that tie with the best fit around each of them, and if that takes it past `max_uncertainty_nm`, the spot is doubtful. Two dips under 0.1 nm apart count as one fit, so the other can then lie up to 0.1 nm outside the uncertainty.

`measured`, `ambiguous` and `doubtful` list all the equally good `fits` that were found, best first. A fit's `misfit` is its root-mean-square error over the noise, with a term added for its gain and each shift (see NOTES.md). If `partial_search` is true, the layers' ranges and tolerances were too wide, or held too many fits, to search in a few seconds, and there may be other fits. Each `n_tolerance` multiplies the work, so three sought layers that all have one usually get a partial search. A whole search for one film is promised from 400 to 800 nm only. With other colors, `partial_search` is a fair answer.

A sample may have 4,096 wavelengths, skipped or not, and 8 layers of up to 1 mm, on a line of up to 1 MiB. A wafer may have 10,000 spots, with a backlog of 64 MiB of samples unanswered at a time.

- A `measure` that doesn't fit in the backlog waits while searches may still make room. The calls behind it wait too, in order, even a `cancel`. Answers keep coming, and that time doesn't count as silence.
- Doubtful spots stay in the backlog until `close`. A `measure` is refused with `backlog_full` only if they leave no room for it by themselves. From then on the order of sending can matter: a spot that comes too late is refused even if it would be clear, and so guides no other.
- An instrument may send 64 MiB of calls before it has to read replies. If it sends more without reading, each side may wait for the other. One that reads its replies as they come may send a whole wafer at any speed.

## What's proved, and what's tested

What's proved is how the server judges and reports the fits that its search finds. That the search finds them all, and that an uncertainty is right, are only tested. So a `no_fit`, or a `partial_search` of false, doesn't prove that there's no other fit.

Proved:
- **Calls.** On an open wafer, a well-formed call is refused only for a reason that's true, and then it changes nothing. `backlog_full` means that the doubtful spots alone leave no room. A `measure` only waits if it doesn't fit and a search hasn't ended, and it's tried until it's accepted or refused, unless the connection ends. A spot is only queued if it fits in the backlog. A spot that's accepted is recorded at its position. It's queued for a search of its own readings, or failed at once as a `bad_sample`. A cancel answers its spot, and takes no other's search off the queue.
- **Skipped readings.** The sample that's queued has just the wavelengths whose readings weren't `null`, in order, each with its own reading, `n` and `k`. All else in it is as it was sent. Cutting the others out of a valid sample can't panic.
- **One answer.** A spot gets at most one answer, which never changes. The answer on record is the one in its reply.
- **The map.** A wafer gets one map, after `close`, as soon as every spot has its answer. It lists each spot once, with its position and that answer. The four counts match that list and add up to it.
- **Ties.** A spot's `fits` are the best one that was found, every distinct one found that ties with it, and no others. Each has the misfit of its own thicknesses, gain and shifts.
- **Measured spots.** A spot is measured at one of its own `fits`. If no neighbor guided it, that's the first of them, the search wasn't partial, and the others lie within its uncertainty before rounding. That the uncertainty is within `max_uncertainty_nm` is only tested.
- **Guides.** A spot's neighbors are the nearest eight spots inside the radius that were clear by themselves and measured its layers. Distances are compared exactly, to four decimal places, and equal ones go by name. A neighbor backs a fit if it's within `neighbor_tolerance_nm` of it in every sought layer. Neighbors choose a fit only if over half of them back it, and none backs another. `guided_by` names just its backers.
- **Waiting.** A spot is `doubtful` just when it would otherwise be answered with `several_fits` or `partial_search`. Unless it's canceled, it's queued again with all of the clear spots to draw on, once the wafer is closed and every first search has ended. A `several_fits` always lists several. That a spot is otherwise given the right reason, and so waits when it should, is only tested.
- **Replies.** A reply's numbers are those that were worked out for its spot, under the right layers' names. They're rounded to four places, except that a measured spot's thicknesses, gain and shifts may all keep their digits. There's a gain or a shift just where there was a tolerance. If the best fit found isn't supported, no fits are listed. Each answer, notice and map is handed to the connection unchanged.

Checked on every call: before a spot is called measured, the very thicknesses, gain and shifts that will be sent are compared, together, with its own readings and its tolerances. A gain may pass its limit by 10⁻¹⁵, since 1.018 − 1 isn't quite 0.018 in binary. It's proved that the check can't be skipped, and that it's the one in NOTES.md.

The claims about support, ties and neighbors use their own formulas and limits, in src/rules.stet. They share only the optics with the code.

The proofs stop at the queues between a wafer and its searches. What goes into each is proved, and so is what's done with what comes out. That every search is run, and that its result comes back unchanged, is only tested. Nor do the proofs rule out a panic or a hang. A search that panics fails its spot with `server_error`.

Only tested:
- The optics, with and without shifts, against textbook cases and a separate matrix method.
- That the search finds the fits. A whole search drops each range of thicknesses and shifts where a bound on its reflectance rules out a tie, and that bound is tested on drawn stacks. In the ranges that are left, it goes downhill from their corners, which can miss a fit. The fits are compared with scans of one and two unknown layers, and with known thicknesses for three, for narrow limits and for coatings between mirrors. With tolerances, they're compared with scans of one unknown layer and one shift, and with known thicknesses for two of each. The scans include thin films whose `n_tolerance` reaches past the `n` of the substrate or the air. Where two layers, or a layer and its shift, can make up for each other almost exactly, the list may have a few points along that valley that aren't its lowest, or lack a shallow dip in it.
- That a good spot is measured, and isn't left ambiguous. Drawn spots with several fits are compared with a plain model of which are clear, and drawn wafers with one of the vote.
- That rounding leaves a clear spot's fits no more than 0.0001 nm outside its uncertainty.
- That a fit has its best gain, and that listed fits stay within their layers' limits and their tolerances.
- That one film of up to 2,000 nm gets a whole search with tolerances, at 401 colors from 400 to 800 nm.
- The uncertainties, against scans of one and two unknown layers, or of one with a gain and a shift. That a clear spot's uncertainty covers the ties around all of its listed fits, on drawn pairs of layers. Ties around a fit that the search missed may lie outside it.
- The map's statistics, including those of gains and shifts.
- That a wafer with no tolerances is answered as it was before there were any, but for faults that have been mended. The older tests still hold, and the two builds' replies and times were compared once, by hand.
- That a wafer with skipped readings gets the very replies of one that was cut by hand, on drawn wafers. That one with all of its readings is answered as before, but for those faults: the two builds' replies and times were compared once, by hand.
- That every spot is answered in the end, and that cancels race safely.
- That a position's digits are read rightly, and so that moving a grid changes no neighbors, on drawn grids.
- That order and timing change no answer, on drawn wafers of up to 40 spots with one or two layers.
- That how fast spots are sent doesn't change which are refused, on drawn wafers with a small backlog, and on two that overfill the real one.
- That a cancel or a reset stops running searches, by the built server's CPU time. A client that just hangs up looks like one that has closed its sending side, so its searches go on until a reply can't be delivered. So may those of one that resets while a `measure` waits for room.
- That a spot with a NaN or an infinity in its sample is read, and fails, even beside a skipped reading.
- Reading calls and handing them to the wafer, writing JSON, which samples count as bad, the criteria's way from `open` to the searches, the sizes of the quotas, the timeouts and shutting down.
