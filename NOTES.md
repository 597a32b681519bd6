# Notes

## Open questions
- **Who may read?** The spec says that staff upload and that "a caller" asks for slices. So every
  change needs a staff token, and anyone who can reach the server may read.
- **What is "cell size"?** It's taken as the bytes in one cell. The spacing of the cells is part of
  each axis's description.
- **Which file wins where two overlap?** The spec speaks of "the bytes stored for that coordinate",
  so neither does: a file that overlaps another is refused.
- **What makes grids compatible?** A dataset declares one grid, and a file has to be a box cut from
  it, with the same cell size, format and fill value. Nothing is ever interpolated or converted.

## Rules that must always hold
1. Every cell that I get has exactly the bytes that were stored for its coordinate, and a cell that
   no file holds has the declared fill value.
2. I get every grid point inside the ranges that I asked for and no other, even across the seam,
   and the description says which is which.
3. Any range of a slice equals the same range of the full download, even if files have come or gone
   in between. If that can't be done, I'm refused.
4. Files with incompatible grids are never combined, and no cell is held by two files.
5. Asking for one bay reads only that bay's bytes, and the short gaps between them.
6. Only staff change the data. An upload that was acknowledged survives a crash, and one that was
   cut short is never served.
