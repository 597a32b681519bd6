# Notes

## Open questions
- Should a step with a float's noise be multiplied as it's written? `359.99 - 359.98` gives
  0.009999999999990905, which isn't 0.01 as far as its digits go. Taken literally, it would put a global
  grid's last points off their hundredths, so it's still taken for 0.01, as README.md says.

## Rules that must always hold
1. Every cell that I get has exactly the bytes that were stored for its coordinate, and a cell that
   no file holds has the declared fill value.
2. I get every grid point inside the ranges that I wrote, however I wrote the grid, but for those that
   my stride skips, and no other, even across the seam, or I'm refused. The description says which is
   which.
3. Any range of a slice equals the same range of the full download, even if files have come or gone
   in between. If that can't be done, I'm refused.
4. Files with incompatible grids are never combined, and no cell is held by two files.
5. Asking for one bay reads only that bay's bytes, and the short gaps between them.
6. Only staff change the data. An upload that was acknowledged survives a crash, and one that was
   cut short is never served.
7. When I ask for a slice, every field of my query is either obeyed or refused.
8. A link that I already have gives the same bytes as before, for as long as its files are there.
9. Bytes that lie close together in a file are fetched together.
10. A thinned slice is exactly the slice that I'd get without `stride`, with the skipped points left
    out.
11. When I ask for the nearest point, no point of that axis is nearer than the one I get.
12. Skipped cells aren't read, except in a short gap between kept ones.
13. Adding times never moves, changes or loses a cell that I've stored.
14. A grid changes only by gaining times after its last, and a request that's refused changes nothing.
15. Starting the server, with any backup or none, never deletes the bytes of an upload that was
    acknowledged and that staff haven't replaced or removed.
16. A coordinate names the same point whether it's reached by steps, listed, asked for, or numbered a
    turn away.

## Other rules
- A cell's `size` is the bytes in one cell. The spacing of the cells is part of each axis's description.
- Nothing is ever interpolated or converted to make a file fit its dataset's grid.
- Degrees are rounded to the nearest microarcsecond, depths to the nearest micrometer and times down
  to a microsecond, and then have to match exactly. A number that's halfway between two units, give or
  take a hundredth of one, names whichever of them is a point of the dataset. If neither is, a
  description takes the nearer, or the higher in a tie, and a query takes the lower. A link may have
  such a number as it was rounded.
- A step in degrees is a whole number of thousandths of an arcsecond "as far as its digits go" if it's
  off by less than one in its last place. A step in depth is always multiplied as it's written, and one
  in time is rounded to a microsecond.
- Latitudes are from -90 to 90, longitudes from -720 to 720, depths within 100 km of the surface, and
  times in the years 0 to 9999.
- A grid's values may come in any order, and are sorted. None may repeat, so a grid or a file can't
  have both 0 and 360.
- A file that has only every second point of the grid is incompatible. A regional grid's two edges
  count as neighbors.
- A file takes up its cells as soon as it's described, so an overlap is refused then. They read as
  the fill value until its bytes are uploaded.
- A file's description never changes. Sending the same one again gets 204, even after times were
  added, and another gets 409. To correct one, or a grid, remove it first.
- A grid that's over a limit gets 400, even if it would also get 409.
- A write that repeats an `idempotency-key` gets the first reply, and isn't done again. An upload of
  bytes ignores the key.
- An upload that's cut short has to be sent again from its start.
- A field that's sent twice in a slice's query gets 400. If several fields are at fault, the reply
  names any one of them. A bare `?` or a spare `&` is no field, but `=5` is one whose name is empty.
- A range that reaches past the grid gives just the grid's points. One that has none gets 422.
- A range of 360 degrees or more has each meridian once, from its western end. `180..-180` is one
  meridian.
- With `~`, a tie goes to the earlier, shallower, southern or western point. That's settled before the
  value is held against an end, so a tie between the two ends of a grid's longitudes gets 422 if the
  point to its west is too far.
- An axis's ends are its lowest and highest values, and only they refuse a `~` value, however wide a
  gap between two points is. On an axis of one point, `~` takes only that point's own value, or
  another number for the same meridian.
- A stride's N may have leading zeros. A query that can't be read gets 400, even if it would also get
  422.
- Wanted bytes with up to 4 KiB between them are fetched in one read, of up to 1 MiB, if they're in the
  same block. A block is a box of the slice with up to 131,072 kept cells and 1 MiB.
- A link never gains times that were added after it was given, even if its query has no `time`, or one
  that would now reach them. A query whose slice is the same as before gets the same link.
- A slice's link doesn't expire, but gets 404 once its dataset has been removed.
- If a file is uploaded again or removed during a download that still needs it, the response is cut
  short. If it hasn't begun, it gets 410, or 503 if the bytes are the same and a retry will work.
- A download gets 500 if one of its arrays is missing from the disk, or too short. If the response has
  already begun, it's cut short instead.
- A download holds about 2 MB while its client is slow, or 7 MB with 100,000 files. It takes a few MB
  more while it reads scattered cells, as with a stride. Once memory is short, new ones get 503.
- A request for several byte ranges at once gets the whole slice.
- A name has up to 200 letters, digits, `-`, `_` and `.`, and doesn't begin with `.`. Any other gets
  404.
- A cell has up to 256 bytes, an axis a million points, a grid 2^56 bytes, and a dataset 100,000
  files.
- An array is deleted only when its file is removed or uploaded again, or its upload is refused or
  breaks off before its last byte. A start finishes a removal or a replacement that its store records.
