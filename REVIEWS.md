# Reviews

## 2027-01-08, at 6996a69
**No bug found.** `a[A]` is file a sent with barcode A, and `x[]` is file x sent with none.

### What I tried, on the built server
- 500 random histories of 30 steps over two trays, with skips, double feeds, misreads, reused files,
  decisions, deletions and sign-offs. After each step I checked rules 2, 3, 4, 6, 9, 10 and 13 from the
  replies alone. After a kill, each tray's page and image was the same, and each status filter paged right.
- 300 races of a deletion, an alignment and two new passes. Just one of the first two won each time.
- Strangers and each role, repeats with and without an idempotency key, odd barcodes, queries, paths and
  JSON, an upload cut short, 64 uploads of 10 MiB, 32 at a time, and README.md's example.
- A tray of 100 full passes aligns in 0.3 s. Filtering 1,500 signed-off trays of 400 images takes 0.5 s.
  One frame sent 8,000 times, and a whole tray sent with a shifted log, are as quick.
- Data saved by the build at cc9482e opens, and its open pass can be deleted.

### For the owner to decide
These all follow NOTES.md or README.md, but could hurt a user. I saw each one.
1. **Deleting a pass throws away what its barcodes showed.** Upload log `A B` with `fb[B] fa[A]`, and
   delete the pass. Align log `A B` with `fb[] fa[]`. The tray is `ready`, and a clerk gets B's picture
   for A. It's the same while the first pass is left open, and the tray can then be signed off. Rule 2
   says that this never happens, "whichever upload came first", but only aligned passes count. Should
   the others count too, or should the rule say so?
2. **Sending the same files again clears a double feed.** Align log `C D` with `c[C] q[] d[D]`, and then
   log `C D` with the very same `c[C] d[D]`. The tray is `ready`, though nothing went through the sorter
   again. Only the hand count would find the hidden envelope.
3. **One number in two trays raises no flag.** Log E in two trays, with `e1[E]` and `e2[E]`. Both are
   `ready` with no conflict, though it may be a duplicate ballot. Only E's own page lists both trays. And
   if a tray logs `E G` with just `g[G]`, the other tray's picture closes its `skipped_picture`, and it
   can be signed off with no picture of its own E.
4. **A misread barcode on a rescan replaces the right picture.** Align log `N O P` with `n[N] o[O] p[P]`,
   and then log `O` with P's picture, misread as `p2[O]`. A clerk gets p2 for O, and there's no conflict.
5. **A picture's download doesn't say that it's a guess.** Align log `J K L M` with
   `j[J] l[] extra[] m[M]`, in which two faults cancel out. A clerk gets L's picture for K. README.md says
   to treat such links as guesses, but only the envelope's page and the pass's report show `linked_by`.
6. **A lost file doesn't change a tray's status.** With its files removed, cut short or altered on disk, a
   tray still reads `signed_off`, while clerks get 503. No wrong bytes are sent. Uploading the same file
   to its position again gets 409 `pass_aligned`.
7. **Older data still serves a repeated number's picture.** Log `F G G H`, with each barcode read and
   aligned by the build at cc9482e, is `ready` today, and a clerk gets one of the two pictures for G.

I also saw two limits that the owner has already accepted: a barcode that was seen but not logged is
forgotten after a clean rescan, and a partial pass that's aligned first fixes the tray's count.

### Small things
- A restart with the same `ADMIN_NAME` logs "WARNING: no working admin has the admin's name", and advises
  a new name, though that admin still works. The build at cc9482e didn't.
- `GET /members?limit=5` gives all 1,301 members and no `next`, though README.md says that a list takes
  `?limit=`.
