# Reviews

## 2027-01-08, at 33a0eff
One bug was found.

### Bug: on some grids, a range silently loses its first row, and files that fit are refused
This is a global grid of 8192 by 4096 cells, given by the cells' centers. Every number here is exact,
even as a float. Declare it with README.md's `cell`, one time, one depth, one longitude and:

    "latitude": {"start": -89.97802734375, "step": 0.0439453125, "count": 4096}

Its first three points north of the equator are 0.02197265625, 0.06591796875 and 0.10986328125.

| Input | The right answer | What the program did |
|-|-|-|
| `slice?latitude=0.02197265625..0.10986328125` | Those 3 rows, since both ends are included (rule 2) | 200, with just the last 2. The same range south of the equator has all 3 |
| `slice?latitude=0.02197265625` | That row | 422 `empty_slice` |
| A file with those three latitudes as `values` | 201, since they're neighboring points of the grid | 409 `incompatible_grid` |
| A file from north to south, with `start` 89.97802734375, `step` -0.0439453125 and `count` 4096 | 201, since a file may go in either direction | 409 `incompatible_grid` |
| The grid again, with the same 4,096 latitudes as `values` | 204, or 200 with a later time, since points are compared however they're written | 409 `grid_differs` |

NOTES.md's rounding to a microarcsecond doesn't excuse these: each input names the very numbers that
the grid was declared with.

Longitudes do the same, even if the grid lists them. With the `values` -179.97802734375 and 8,191 more
at that step, `longitude=-0.10986328125..-0.02197265625` has 3 columns, but the same meridians as
`359.89013671875..359.97802734375` have 2, and a file that numbers them from 0 to 360 gets 409.

A file that ran north to south and from longitude 0 was also refused by grids of 1/2048 degree, and of
1/1024 degree by centers. It was accepted at 1/12, 1/24, 1/25, 1/100, 1/112 and 1/120.

### For the owner to decide
- **Should a regional grid's two edges count as neighbors?** On the longitudes 170, 180 and 190, a file
  with just 170 and 190 gets 201, though NOTES.md calls a file of every second point incompatible. Its
  cells are served in the right places, so it's not counted as a bug.

These gaps are named in README.md or were settled in an earlier ticket. Each can still hurt a user, so
here is what it costs. The times are from a busy machine.
- **Another order is over 100 times slower.** A 234 MB file stored as longitude, latitude, depth, time
  took 58 s and 85 GB of reading in the default order, and 0.4 s in its own. A 130 MB region of a file
  in the usual order took 59 s with `order=time,longitude,latitude,depth`, and 0.5 s without. A slice's
  description doesn't say which order is the fast one.
- **Loading many files slows down.** Describing and uploading the first 10,000 small files took 25 s,
  and the fifth 10,000 took 437 s. At that rate the limit of 100,000 would take over an hour.
- **Damage is served.** After a byte of an array was changed on the disk, the old link gave 200 and the
  changed byte.
- **A stranger can download without end.** Eight at once, of a 600 GB slice of fill values, were all
  served for the 5 s that they ran. Other requests waited at most 20 ms.

### What else was tried, on the built server
- 250 random histories of files, uploads, removals, added times and `kill -9`, against a new model:
  9,000 queries with seams, `~`, strides and orders, and 23,000 ranges of older links. All agreed.
- Odd queries, names, descriptions, links, `Range` and conditional headers, the years 0 and 9999,
  writes without a token, and repeated idempotency keys.
- Eight callers who describe, upload, remove and download at once, a crash during an upload, arrays
  that are short or lost, and an arrays folder behind a link, which works once `MORE_DATA` names it.
- An 8.8 GB file that was uploaded twice, sliced and removed, an upload and a download of 400 s each,
  and a time series across 50,000 files. 100,000 files weren't tried.
