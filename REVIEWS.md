# Reviews
The bugs below have since been fixed, and the questions settled. README.md and NOTES.md say what holds
today.

## 2027-01-08, at a038a8f
One new bug was found. This review looked where the one below didn't. The code is the same, so that
one's bug is still open too.

### Bug: starting with a backup that was taken during an upload deletes that upload's array
1. Declare a dataset with cells of 1 byte, 10,000 latitudes and 20,000 longitudes. Describe a file at
   one time and depth, and upload its 200 MB.
2. While the upload runs, copy DATA/state.* to a new folder every 20 ms, as backups of the store.
3. The upload gets 200 and its `sha256`, and its slices download. Stop the server, and set the current
   DATA/state.* aside.
4. Put one of the last backups in their place, and start the server.

**The right answer:** the array stays. README.md says that starting with an older store "leaves the
newer arrays in place". NOTES.md says that an array is deleted only when its file is removed or uploaded
again, or its upload fails, and none of those happened.

**What the program did:** it deleted the array as it started, and logged nothing about that. With the
current store put back, the file is still listed with its `sha256`, but its slice's link gets 500. The
bytes are lost unless there's a copy of DATA/arrays from after the upload.

The backup has to fall near the end of an upload, as 1 of 11 did in one run, and 2 of 14 in another.
That's not rare while an archive is being loaded. During 60 uploads of 35 MB in a row, 72 backups were
taken at random moments, with the server paused for each so that the copy was consistent. Starting with
11 of them deleted an acknowledged array. All were plain copies of the files, since the store's own
backup tool wasn't available to try.

### For the owner to decide
The first two follow from NOTES.md's rules on rounding, and are worth settling along with the bug below.
- **Should a global grid ever refuse a `~` longitude?** On 1/112 degree by centers (`start`
  -179.99553571428572, `step` 0.008928571428571428, `count` 40320), `longitude=~180` and `~-180` get 422,
  though `~179.9999` and `~-179.9999` work. So a mooring on the date line is refused. Numbered from 0,
  the grid refuses `~0`, and its latitudes refuse `~90`. Centers of 0.1 degree that are listed as float32
  `values` refuse `~180` too.
- **A step of 9 or 10 places may be changed without warning.** With latitudes from -10 by 0.008983153,
  about 1 km, point 500 is -5.5084235. That latitude gets 422, a file that starts there gets 409, and
  `latitude=-5.5084235..-5.490457194` gets 200 with 2 of its 3 rows. A step of 0.0089831528 does the
  same, but 0.00898315284 works.
- **Three dots give another range.** `depth=0...5` gets 200 with the depths from 0 to 0.5, and not to 5.
- **Writes ignore their conditions.** An upload with `If-None-Match: *` replaced a file's bytes, and an
  upload or a `DELETE` with an `If-Match` that matches nothing was done too.
- **Small tiles are 30 times slower, even in their own order.** A map of 622 MB took 16 s as 21,600
  tiles of one degree, and 0.6 s as one file. A region of 20 by 5 degrees took 0.03 s.

### What else was tried, on the built server
- 100,000 files, which took 9 minutes to load on a disk in memory. The next got 409. A restart, paging,
  a time series across all of them, 200 callers at once, and adding times during 12 downloads all worked.
- A grid of nearly 2^56 bytes with two axes of a million points: its description sent back, `HEAD`, and
  its last bytes.
- Data and links from the build at 3803899, before and after times were added. That build then refused
  the data, as README.md says, and did it no harm.
- Resuming with `curl -C -` after `kill -9` and SIGTERM, a second server on the same folder, and an
  upload past the system's limit on a file's size.
- Chunked uploads of the wrong size, 300 clients that hang up after their last byte, and a dataset that's
  removed and declared again during an upload. None left a stray array.
- Odd JSON, names that begin with one another, leap seconds, and nanoseconds before 1970.

## 2027-01-08, at 33a0eff
One bug was found.

### Bug: on some grids, a range silently loses its first row, and files that fit are refused
This is a global grid of 8192 by 4096 cells, given by the cells' centers. Every number here is exact,
even as a float. Declare it with README.md's `cell`, one time, one depth, one longitude and:

    "latitude": {"start": -89.97802734375, "step": 0.0439453125, "count": 4096}

Its first three points north of the equator are 0.02197265625, 0.06591796875 and 0.10986328125.

| Input | The right answer | What the program did |
|-|-|-|
| `slice?latitude=0.02197265625..0.10986328125` | Those 3 rows, since both ends are included (rule 2) | 200, with just the last 2. The same range south of the equator has all 3 |
| `slice?latitude=0.02197265625` | That row | 422 `empty_slice` |
| A file with those three latitudes as `values` | 201, since they're neighboring points of the grid | 409 `incompatible_grid` |
| A file from north to south, with `start` 89.97802734375, `step` -0.0439453125 and `count` 4096 | 201, since a file may go in either direction | 409 `incompatible_grid` |
| The grid again, with the same 4,096 latitudes as `values` | 204, or 200 with a later time, since points are compared however they're written | 409 `grid_differs` |

NOTES.md's rounding to a microarcsecond doesn't excuse these: each input names the very numbers that
the grid was declared with.

Longitudes do the same, even if the grid lists them. With the `values` -179.97802734375 and 8,191 more
at that step, `longitude=-0.10986328125..-0.02197265625` has 3 columns, but the same meridians as
`359.89013671875..359.97802734375` have 2, and a file that numbers them from 0 to 360 gets 409.

A file that ran north to south and from longitude 0 was also refused by grids of 1/2048 degree, and of
1/1024 degree by centers. It was accepted at 1/12, 1/24, 1/25, 1/100, 1/112 and 1/120.

### For the owner to decide
- **Should a regional grid's two edges count as neighbors?** On the longitudes 170, 180 and 190, a file
  with just 170 and 190 gets 201, though NOTES.md calls a file of every second point incompatible. Its
  cells are served in the right places, so it's not counted as a bug.

These gaps are named in README.md or were settled in an earlier ticket. Each can still hurt a user, so
here is what it costs. The times are from a busy machine.
- **Another order is over 100 times slower.** A 234 MB file stored as longitude, latitude, depth, time
  took 58 s and 85 GB of reading in the default order, and 0.4 s in its own. A 130 MB region of a file
  in the usual order took 59 s with `order=time,longitude,latitude,depth`, and 0.5 s without. A slice's
  description doesn't say which order is the fast one.
- **Loading many files slows down.** Describing and uploading the first 10,000 small files took 25 s,
  and the fifth 10,000 took 437 s. At that rate the limit of 100,000 would take over an hour.
- **Damage is served.** After a byte of an array was changed on the disk, the old link gave 200 and the
  changed byte.
- **A stranger can download without end.** Eight at once, of a 600 GB slice of fill values, were all
  served for the 5 s that they ran. Other requests waited at most 20 ms.

### What else was tried, on the built server
- 250 random histories of files, uploads, removals, added times and `kill -9`, against a new model:
  9,000 queries with seams, `~`, strides and orders, and 23,000 ranges of older links. All agreed.
- Odd queries, names, descriptions, links, `Range` and conditional headers, the years 0 and 9999,
  writes without a token, and repeated idempotency keys.
- Eight callers who describe, upload, remove and download at once, a crash during an upload, arrays
  that are short or lost, and an arrays folder behind a link, which works once `MORE_DATA` names it.
- An 8.8 GB file that was uploaded twice, sliced and removed, an upload and a download of 400 s each,
  and a time series across 50,000 files. 100,000 files weren't tried.
