# Notes

## Open questions
- **What if a rescan logs an envelope that the tray's first pass didn't?** That's what a rescan of a
  double feed should find, but the spec says that a rescan never increases the count. So the first
  aligned pass fixes the tray's count, and such envelopes are indexed and counted separately.
- **What makes an alignment best?** The spec doesn't say. Here it's the one that matches the most
  barcodes and, among those, pairs the most images.
- **What is a conflict between passes?** The service can't see what a picture shows. So here two
  passes conflict if they give an envelope different pictures and one was linked by its order alone,
  or if they put the very same file with different envelopes.
- **Can two faults cancel out?** Yes. A skipped picture and an extra one between the same two
  readable barcodes leave a single best alignment, which is wrong, and nothing in one pass shows it.
  Every link says whether it rests on a barcode, on order alone or on a supervisor.

## Rules that must always hold
1. An image with no barcode is linked automatically only when every best alignment puts it with the
   same envelope.
2. An image is never linked automatically to an envelope other than the one whose barcode it shows.
3. Each image belongs to at most one envelope.
4. Rescanning a tray never increases its count of envelopes already logged.
5. No image is ever discarded or replaced.
6. No gap is hidden: each logged envelope gets an image or is reported as needing another pass.
7. Only a supervisor undoes a link or settles a conflict, and only the team sees any image.
