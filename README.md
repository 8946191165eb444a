# Film Thickness From Color

A TCP server that fits coating thicknesses to the light that a wafer's spots reflect. An instrument sends a call for each spot, without waiting for answers. Clear spots are answered as their searches finish. When the wafer is closed, they guide the doubtful ones, and a map says how even the coating is.

## Running it

    stet build
    tmp/main --listen 127.0.0.1:9000

Then, in another bash, send it a wafer of seven spots:

    exec 3<>/dev/tcp/127.0.0.1/9000
    cat demo/wafer.jsonl >&3
    sed '/"reply":"map"/q' <&3

The spot `east` was read at one color, so 45, 172 and 262 nm fit it equally well. Its neighbor `center` is clearly 265 nm, so `east` is measured at its own 262.

The server has no sign-in and saves nothing. A connection sees only its own wafer.

## The protocol

Each call and each reply is one JSON object and a newline. A connection has one wafer open at a time.

    {"call":"open","wafer":"lot7-03"}
    {"call":"measure","spot":"east","x_mm":40,"y_mm":0,"sample":{"wavelengths_nm":[633],"reflectance":[0.271],"noise":0.001,"layers":[{"name":"oxide","material":{"n":[1.46]},"min_nm":0,"max_nm":350}],"substrate":{"n":[3.88],"k":[0.02]}}}
    {"call":"cancel","spot":"east"}
    {"call":"close"}

- `reflectance` is a fraction for each wavelength, and `noise` is the standard deviation of one reading.
- `layers` go from the air down. Each is searched from `min_nm` to `max_nm`. If those are equal, the layer is known, and replies leave it out.
- `n` and `k` are the refractive index and the extinction coefficient. Each has one value, or one for each wavelength. `k` is 0 if it's left out.
- `open` may change any of these defaults: `"criteria":{"max_uncertainty_nm":10,"neighbor_radius_mm":50,"neighbor_tolerance_nm":20}`.

Each spot gets one of the first four replies as its answer. Answers come in any order, and name their `spot`.

| `reply` | What it says |
|-|-|
| `measured` | `thickness_nm` and `uncertainty_nm` (three standard deviations) by layer. `guided_by` names the neighbors that chose the fit, and is empty for a clear spot. |
| `ambiguous` | The `reason` is `several_fits`, `partial_search`, or `loose_fit` if the uncertainty is too large. |
| `failed` | The `reason` is `bad_sample`, `no_fit`, `partial_search` or `server_error`, and `detail` may say more. |
| `canceled` | A `cancel` came before any other answer. |
| `doubtful` | The spot needs its neighbors, so its answer will come after `close`. |
| `opened` | The wafer is open. |
| `map` | A wafer's last reply. It has `counts`, the status and thickness of all its `spots`, and for each of its `layers` the mean, minimum, maximum, standard deviation and `nonuniformity_percent`, which is half the range over the mean. |
| `refused` | The call changed nothing, and submitted no spot. The `reason` is `bad_call`, `line_too_long`, `no_open_wafer`, `wafer_already_open`, `duplicate_spot`, `too_many_spots`, `backlog_full`, `no_such_spot` or `already_answered`. |
| `goodbye` | The connection is ending. The `reason` is `server_full`, `shutting_down`, `idle` or `line_too_long`. |

`measured`, `ambiguous` and `doubtful` list all the equally good `fits` that were found, best first. A fit's `misfit` is its root-mean-square error over the noise. If `partial_search` is true, the layers' ranges were too wide to search in a few seconds, and there may be other fits.

A sample may have 4,096 wavelengths and 8 layers of up to 1 mm, on a line of up to 1 MiB. A wafer may have 10,000 spots, with 64 MiB of samples unanswered at a time.

## What's proved, and what's tested

Proved:
- A spot that's accepted stays on its wafer's record. The map lists each spot on record once, with its recorded answer, and the four counts match that list and add up to it.
- A spot is only given an answer if it had none. That answer is the one recorded, and it never changes.
- Of the fits that a search finds, the best is kept, and so is every distinct one that ties with it. Copying them into the reply is only tested.
- A measured fit is one of those kept. If it has no guides, the search wasn't partial and found no rival.
- The spots that are offered as guides were clear by themselves, and those picked from them are inside the radius. Handing them to the search, and their vote, are only tested.

Checked on every call: before a spot is called measured, its thickness is compared with its own readings. It's proved that the check can't be skipped.

Only tested:
- The optics, against textbook cases and a separate matrix method.
- That the search finds the fits, against a fine scan and known thicknesses. It samples the ranges, so even a whole search is no guarantee.
- The distances, the thresholds for support and for ties, the uncertainties and the map's statistics.
- That every spot is answered in the end, that cancels race safely, and that order and timing change no answer.
- The wire format, the quotas, the timeouts and shutting down.
