# Reviews

## 2027-01-09, at 387846c

I sent the built server about 80,000 drawn spots of one to four layers, with and without tolerances, and compared the replies with separate optics and a separate fitter. I also tried odd names, numbers and lines, nulls and NaNs, repeats, wafers sent back to back, a second caller beside a busy one, a hang-up, a shutdown while busy, 10,000 spots, and 8 layers at 4,096 colors. Nothing panicked, and no spot was lost or counted twice. The slowest spot took 29 s.

### Bugs

All of these use the default criteria.

**1. A whole search misses the best fit of a thin film whose `n_tolerance` reaches past the substrate's `n`.** The spot fails, or is measured at 0 nm. These are the exact readings of 9 nm with a shift of 0.06:

    {"call":"open","wafer":"w"}
    {"call":"measure","spot":"a","x_mm":0,"y_mm":0,"sample":{"wavelengths_nm":[400,480,560,640,720,800],"reflectance":[0.043103,0.042945,0.042849,0.042787,0.042743,0.042712],"noise":0.0001,"layers":[{"name":"film","material":{"n":[1.5]},"min_nm":0,"max_nm":10,"n_tolerance":0.1}],"substrate":{"n":[1.52]}}}

- Right: `measured` at 10 nm, with a shift of 0.0523 and misfit 0.64. A scan finds its least chi-square there, 2.5, and six readings allow 29.7. The server itself gives that answer if `min_nm` is 1, with an uncertainty of 4.656.
- Got: `failed` with `no_fit`, and "the least misfit found was 3.0713". That's the misfit of 0 nm.

Now make `max_nm` 8, and the readings 0.042917, 0.042815, 0.042753, 0.042712, 0.042685 and 0.042665, which are those of 7.2 nm with the same shift.

- Right: `measured` at 8 nm, with an uncertainty of about 4.1 and chi-square 2.4, as it is if `min_nm` is 1. The chi-square of 0 nm is 23.4, so that isn't even a tie.
- Got: `measured` at 0 nm, with an uncertainty of 8, one listed fit, and `partial_search` false. So the map takes a coated spot for a bare one.

Of 20,000 drawn films within 0.06 of their substrate's `n`, about 180 lacked their best fit, and 5 good ones failed. Wider limits and more noise show it too, as a missing tie. For example, take a film of n 3.9 from 0 to 100 nm, with `n_tolerance` 0.1 and `gain_tolerance` 0.03, on n 3.88 and k 0.02. With noise 0.001, its readings at 400, 600 and 800 nm are 0.34976, 0.34283 and 0.34778. It's a `loose_fit` that lists 81.84 nm alone (chi-square 1.9), and leaves out the dip at 100 nm with a shift of −0.044 (3.5). I didn't see this with one film of oxide or nitride on silicon.

**2. One dip is listed as two fits.** This is rare (two of 19,000 spots with one sought layer and no tolerances), and I only saw it in spots that are too loose to measure. The film has n 1.38, from 0 to 300 nm, on n 1.46. With noise 0.003, its readings at 900, 1060, 1220, 1380, 1540 and 1700 nm are 0.0325, 0.03355, 0.03922, 0.03369, 0.03629 and 0.0352.

- Right: `ambiguous` with `loose_fit` at once, listing one fit. A scan in steps of 0.01 nm has just one dip that's supported, at 18.39 nm.
- Got: `doubtful`, and after `close`, `ambiguous` with `several_fits`, at 18.389 and 18.7396 nm.

### Gaps for the owner to decide

These follow README.md or NOTES.md, but could hurt a user.

- **Sending without waiting can lose most of a large wafer.** Of 10,000 good spots of 2,048 colors sent at once, 7,605 were refused with `backlog_full`. The map then says 2,395 submitted and all measured, with no sign of the rest. Should the server stop reading until there's room?
- **Doubtful spots fill the backlog until `close`, and then order changes the answers, despite rule 6.** I sent 1,300 doubtful spots of 53 kB each (4,096 wavelengths, all but one skipped) and one clear spot. With the clear one first, the 1,267 that were accepted were measured. With it last, it was refused and they were all ambiguous. Waiting can't make room for it.
- **Neighbors hide a real defect at a doubtful spot.** A spot of 172 nm, read at 640 nm only, is measured at 266.05 ± 0.92 beside one clear spot of 265 nm. Its reply lists 171.99 too, and the map marks it `guided`, but the map's nonuniformity is 0.2% where the truth is 21%.
- **A wafer whose searches are all partial measures nothing,** since it has no clear spot to guide the rest. Three layers, each from 0 to 1,000 nm, at 401 colors are `ambiguous` with `partial_search`, though the one listed fit is right to 0.1 nm.
- **A last `close` with no newline is dropped without a word.** An instrument that then closes its sending side gets no map, and no refusal.
- **A bare `NaN` reading fails with `"reflectance[0]": is null`,** though a real `null` is allowed there. This goes with the open question in NOTES.md.

## 2027-01-09, a second review, at 09e73f6

The code is as it was for the review above, so I looked elsewhere, and didn't try its bugs again. I sent the built server about 600,000 drawn spots, with metals, absorbing films, films of up to 30 µm, narrow bands of color and values at the ends of their ranges. I compared about 119,000 of the measured ones' uncertainties with scans by separate optics. I compared 200 drawn wafers, each in two orders and with drawn criteria, with a separate vote and separate statistics. I also tried silences of just under and over 1 and 30 minutes in real time, calls and bad lines behind a `close`, deep or repeated JSON, 400 callers, a full backlog's memory (330 MB), and 920 MB of replies for one wafer. Nothing panicked, and no accepted spot was lost or counted twice.

### Bugs

Both use the default criteria.

**1. A clear spot with several fits can be given too narrow an uncertainty, and be measured when it's too loose.** Thicknesses that tie with the best fit then lie outside the uncertainty, with no warning. NOTES.md says that an uncertainty errs on the wide side.

    {"call":"open","wafer":"w"}
    {"call":"measure","spot":"a","x_mm":0,"y_mm":0,"sample":{"wavelengths_nm":[400,800],"reflectance":[0.3407,0.6414],"noise":0.001,"layers":[{"name":"poly","material":{"n":[3.9],"k":[0.05]},"min_nm":40,"max_nm":60},{"name":"tio2","material":{"n":[2.5]},"min_nm":60,"max_nm":90}],"substrate":{"n":[3.88],"k":[0.02]}}}

- Right: `doubtful`, and then `ambiguous` with `several_fits`. The best chi-square is 0, and 52.2 nm of `poly` on 72 nm of `tio2` has 7.7, so it ties. A scan finds ties down to 71.7 nm, which is 10.9 nm from the best fit, and `max_uncertainty_nm` is 10.
- Got: `measured` and clear, with `tio2` at 82.6261 ± 7.3739. It lists three fits, whose `tio2` is 82.63, 85.80 and 77.27 nm. The ties that are left out surround the third, which fits as well as the first (misfit 0.01).

For another, take `poly` from 0 to 10 nm, over a layer of n 1.4 and k 1.8 from 0 to 20 nm, on n 1.52. With noise 0.001, the readings at 600, 630 and 660 nm are 0.1205, 0.1222 and 0.1185.

- Right: an uncertainty of at least 4.66 nm for `poly`, since its ties reach 10 nm. With 20 nm under it, that has chi-square 9.6, and the best is 4.5.
- Got: `poly` at 5.336 ± 3.3137, with a second fit at 7.9779.

It's rare. I saw it in 8 spots, of which 6 were among 9,970 clear spots that list several fits. All had several fits and two sought layers, at least one of them absorbing. The worst was 2.3992 ± 2.3992 nm, with ties out to 6.1 nm.

**2. Moving a whole wafer changes its answers, where decimal positions are at equal distances or just at the radius.** This is minor, since each answer is still supported, but a regular grid has many such distances. Let `a` have the ticket's sample G, and `b` its one reading at 640 nm (TICKET.md, case 5). All of these have `y_mm` 0, unless it's given.

- Put `a` at 14.1 mm and `b` at 64.1. Right: `b` is `ambiguous`, as it is at 0 and 50, since a neighbor must be closer than 50 mm. Got: `measured`, guided by `a`.
- Put `b` at 38.1, seven more like `a` at (38.1, 1) to (38.1, 7), `a` at 25.4, and a clear spot `z` of 172 nm at 50.8. Right: `a` and `z` are both 12.7 mm away, and equal distances go by name, so `a` is the eighth neighbor and `b` is `measured`. It is if all are moved 12.7 mm to the left. Got: `ambiguous`.

On the drawn grids, this changed whether the neighbors chose a fit for 3 of 5,672 doubtful spots, and `guided_by` for 74 more.

### Gaps for the owner to decide

- **An instrument that sends a whole wafer before it reads anything can hang.** Once its replies fill the socket, the server takes only 64 MiB more, and then each side waits for the other. README.md gives no such limit. Of 10,000 doubtful spots of 20 kB, sending stopped at 4,316, with the server idle. It went on when I read the replies. Sending also stopped once for 30 s in about 50 wafers of plain clear spots, and I couldn't make that happen again.
- **A refused `close` merges two wafers that are sent back to back.** `{"call":"close","wafer":"w"}` is a `bad_call`, and the next `open` is refused too, but the next wafer's spots are accepted if their names are new. A doubtful spot of 172 nm on the second wafer was measured at 266.05, guided by the first, and counted in the first one's map.
- **A saturated reading over 1.5 fails its whole spot,** and one written as `nan` or `-NaN` is a `bad_call`, so its spot isn't on the map. This goes with the open question in NOTES.md.
- **A guided spot of the largest size takes about a minute.** With 8 sought layers that all have an `n_tolerance`, at 2,048 to 4,096 colors, the answer came up to 80 s after `close`, though the first search took 2 or 3 s. A search is stopped at 2 minutes of CPU time, so a slower machine could fail the same spot with `server_error`. I didn't see that happen.
