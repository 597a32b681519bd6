# Notes

## Rules that must always hold
1. Every cell that I get has exactly the bytes that were stored for its coordinate, and a cell that
   no file holds has the declared fill value.
2. Every field of my query is obeyed, or I'm refused. I get every grid point inside my ranges and no
   other, even across the seam, and the description says which is which. A stride only leaves the
   skipped points out of that slice. When I ask for the nearest point, no point of that axis is nearer
   than the one I get.
3. A coordinate names the same point whether it's reached by steps, listed, asked for, or numbered a
   turn away.
4. A link gives the same bytes for as long as its files are there, and any range of it equals the same
   range of the full download, whatever else has come or gone. If that can't be done, I'm refused.
5. Files with incompatible grids are never combined, and no cell is held by two files.
6. A download reads only the cells that I get and the short gaps between them, and bytes that lie
   close together in a file are fetched together.
7. Only staff change the data, and a request that's refused changes nothing.
8. A grid changes only by gaining times after its last, which never moves, changes or loses a cell
   that I've stored.
9. The bytes of an acknowledged upload stay until staff replace or remove them, through any crash, and
   any start with a backup or with none. An upload that was cut short is never served.

## Other rules
### Numbers
- Degrees are rounded to the nearest microarcsecond, depths to the nearest micrometer and times down
  to a microsecond, and then have to match exactly. A number that's halfway between two units, give or
  take a hundredth of one, names whichever of them is a point of the dataset. If neither is, a
  description takes the nearer, or the higher in a tie, and a query takes the lower. A link may have
  such a number as it was rounded.
- A step in degrees is a whole number of thousandths of an arcsecond "as far as its digits go" if it's
  off by less than one in its last place. A step in depth is always multiplied as it's written, and one
  in time is rounded to a microsecond.

### Grids and files
- A grid's values may come in any order, and are sorted. None may repeat, so a grid or a file can't
  have both 0 and 360.
- Nothing is ever interpolated or converted to make a file fit, so one that has only every second point
  of the grid is incompatible. A regional grid's two edges count as neighbors.
- A file takes up its cells as soon as it's described, so an overlap is refused then. They read as
  the fill value until its bytes are uploaded.
- A file's description never changes. Sending the same one again gets 204, even after times were
  added, and another gets 409. To correct one, or a grid, remove it first.
- A write that repeats an `idempotency-key` gets the first reply, and isn't done again. An upload of
  bytes ignores the key.
- An upload that's cut short has to be sent again from its start.
- An array is deleted only when its file is removed or uploaded again, or its upload is refused or
  breaks off before its last byte. A start finishes a removal or a replacement that its store records.

### Queries
- A field that's sent twice in a slice's query gets 400. If several fields are at fault, the reply
  names any one of them. A bare `?` or a spare `&` is no field, but `=5` is one whose name is empty.
- A range that reaches past the grid gives just the grid's points. One that has none gets 422, but a
  query that can't be read gets 400 first.
- A range of 360 degrees or more has each meridian once, from its western end. `180..-180` is one
  meridian.
- With `~`, a tie goes to the earlier, shallower, southern or western point. That's settled before the
  value is held against an end, so a tie between the two ends of a grid's longitudes gets 422 if the
  point to its west is too far.
- An axis's ends are its lowest and highest values, and only they refuse a `~` value, however wide a
  gap between two points is. On an axis of one point, `~` takes only that point's own value, or
  another number for the same meridian.
- A stride's N may have leading zeros.

### Links and downloads
- A link doesn't expire, but gets 404 once its dataset has been removed. A query gets the same link for
  as long as its slice is the same.
- A request for several byte ranges at once gets the whole slice.
- If a file is uploaded again or removed during a download that still needs it, the response is cut
  short. If it hasn't begun, it gets 410, or 503 if the bytes are the same and a retry will work.
- A download gets 500 if one of its arrays is missing from the disk, or too short. If the response has
  already begun, it's cut short instead.
- Wanted bytes with up to 4 KiB between them are fetched in one read, of up to 1 MiB, if they're in the
  same block. A block is a box of the slice with up to 131,072 kept cells and 1 MiB.
- A download holds about 2 MB while its client is slow, or 7 MB with 100,000 files. It takes a few MB
  more while it reads scattered cells, as with a stride. Once memory is short, new ones get 503.

### Limits
- Latitudes are from -90 to 90, longitudes from -720 to 720, depths within 100 km of the surface, and
  times in the years 0 to 9999.
- A name has up to 200 letters, digits, `-`, `_` and `.`, and doesn't begin with `.`. Any other gets
  404.
- A cell has up to 256 bytes, an axis a million points, a grid 2^56 bytes, and a dataset 100,000
  files. A grid that's over a limit gets 400, even if it would also get 409.
