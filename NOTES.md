# Notes

## Open questions about the spec
- **Which row may be promoted?** The spec doesn't say, and trying every dependent takes time that
  grows with the square of their number. An anchor with up to 32 dependents has all of them tried.
  A larger one has 32 tried: the one nearest to the anchor, and a scattering of the rest. The
  cheapest of those is weighed against the hidden copy. The row being edited is never the one.
- **Which bytes does a remedy take?** Those that the report calls stored: the anchor's text and its
  dependents' differences. Keys, indexes and spare room in pages don't count. A tie promotes.

## Rules that must always hold
1. Every row reads back exactly as I stored it.
2. Reading a row takes at most two stored records.
3. Editing or removing one row never changes another.
4. When an anchor goes away, the remedy that takes fewer bytes is the one chosen.
5. A kill, a power cut or a full disk leaves all of a command's change or none of it, so no
   dependent is ever stranded. A change that was reported as done stays done.
6. A damaged file is reported as damaged, and never read as a wrong row.
7. The report's numbers are true.
