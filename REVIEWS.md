# Reviews

## 2027-01-08, at 6996a69
**No bug found.** `a[A]` is file a sent with barcode A, and `x[]` is file x sent with none.

### What I tried, on the built server
- 500 random histories of 30 steps over two trays, with skips, double feeds, misreads, reused files,
  decisions, deletions and sign-offs. After each step I checked rules 2, 3, 4, 6, 9, 10 and 13 from the
  replies alone. After a kill, each tray's page and image was the same, and each status filter paged right.
- 300 races of a deletion, an alignment and two new passes. Just one of the first two won each time.
- Strangers and each role, repeats with and without an idempotency key, odd barcodes, queries, paths and
  JSON, an upload cut short, 64 uploads of 10 MiB, 32 at a time, and README.md's example.
- A tray of 100 full passes aligns in 0.3 s. Filtering 1,500 signed-off trays of 400 images takes 0.5 s.
  One frame sent 8,000 times, and a whole tray sent with a shifted log, are as quick.
- Data saved by the build at cc9482e opens, and its open pass can be deleted.

### For the owner to decide
These all follow NOTES.md or README.md, but could hurt a user. I saw each one.
1. **Deleting a pass throws away what its barcodes showed.** Upload log `A B` with `fb[B] fa[A]`, and
   delete the pass. Align log `A B` with `fb[] fa[]`. The tray is `ready`, and a clerk gets B's picture
   for A. It's the same while the first pass is left open, and the tray can then be signed off. Rule 2
   says that this never happens, "whichever upload came first", but only aligned passes count. Should
   the others count too, or should the rule say so?
2. **Sending the same files again clears a double feed.** Align log `C D` with `c[C] q[] d[D]`, and then
   log `C D` with the very same `c[C] d[D]`. The tray is `ready`, though nothing went through the sorter
   again. Only the hand count would find the hidden envelope.
3. **One number in two trays raises no flag.** Log E in two trays, with `e1[E]` and `e2[E]`. Both are
   `ready` with no conflict, though it may be a duplicate ballot. Only E's own page lists both trays. And
   if a tray logs `E G` with just `g[G]`, the other tray's picture closes its `skipped_picture`, and it
   can be signed off with no picture of its own E.
4. **A misread barcode on a rescan replaces the right picture.** Align log `N O P` with `n[N] o[O] p[P]`,
   and then log `O` with P's picture, misread as `p2[O]`. A clerk gets p2 for O, and there's no conflict.
5. **A picture's download doesn't say that it's a guess.** Align log `J K L M` with
   `j[J] l[] extra[] m[M]`, in which two faults cancel out. A clerk gets L's picture for K. README.md says
   to treat such links as guesses, but only the envelope's page and the pass's report show `linked_by`.
6. **A lost file doesn't change a tray's status.** With its files removed, cut short or altered on disk, a
   tray still reads `signed_off`, while clerks get 503. No wrong bytes are sent. Uploading the same file
   to its position again gets 409 `pass_aligned`.
7. **Older data still serves a repeated number's picture.** Log `F G G H`, with each barcode read and
   aligned by the build at cc9482e, is `ready` today, and a clerk gets one of the two pictures for G.

I also saw two limits that the owner has already accepted: a barcode that was seen but not logged is
forgotten after a clean rescan, and a partial pass that's aligned first fixes the tray's count.

### Small things
- A restart with the same `ADMIN_NAME` logs "WARNING: no working admin has the admin's name", and advises
  a new name, though that admin still works. The build at cc9482e didn't.
- `GET /members?limit=5` gives all 1,301 members and no `next`, though README.md says that a list takes
  `?limit=`.

## 2027-01-08, a second review, at 5303116
**One bug found.** Each input starts on a fresh server, and is of one tray unless it says otherwise.

### Bug: after a supervisor rejects a guess and keeps nothing, the next guess opens no conflict
- **Input.** Align log `A B C` with `a[A] x[] c[C]`. A supervisor sees that x isn't B, and sends
  `POST /envelopes/B/decisions` with `{"revision":1,"keep":[]}`. The tray now asks for another pass.
  Align log `A B C` with `a2[A] y[] c2[C]`, where y is a new picture of that same wrong envelope.
- **Right answer.** B has a conflict, its image gets 409, and the tray is `needs_decision`. NOTES.md says
  of a decision: "A later guess opens a new conflict, unless it's one of the files that were kept", and y
  wasn't kept. The same two passes with no decision between them do get 409, and can't be signed off.
- **What it did.** B's `conflict` is null, and `GET /conflicts` is empty. A clerk gets y for B, the tray is
  `ready`, and a count of 3 signs it off. So rejecting the first guess let the second one through.

### What I tried, on the built server
- 300 random histories that ran on through the builds at cc9482e, a9f1eb8, da15d73, 542e265 and this one.
  No upgrade changed a report or an envelope. On this build, each status, open stretch, `pull`, `withheld`
  and clerk's image matched what I worked out from the tickets, and `GET /conflicts` paged right.
- 900 races: two decisions and an alignment over one file, two sign-offs and an alignment, and an
  alignment against a new log and a late upload. Deleting the pass, or the member, partway through an upload.
- 25 kills while 8 callers were uploading and aligning. All 12,177 acknowledged images were kept.
- The store's log cut short, altered or removed, a second server on one folder, and a rollback after a
  deletion. Each refuses to start, and says why. A data folder that's reached through a link works.
- Cached and ranged downloads after an envelope's picture changes, a changed password, and restarts with
  the name of a member or of a removed admin.
- Numbers of 64 characters in 100 full passes of guesses, of disputed files, and of 1,000 stretches each.
  The last pass aligns in 0.5 s at most. With 48 callers listing 250 trays, and 16 aligning, none was refused.

### For the owner to decide
These follow NOTES.md or README.md, but could hurt a user. I saw each one.

8. **A rescan that shows a guess to be doubtful leaves the tray `ready`.** Align log `A B C D` with
   `a[A] c[] b[] d[D]`, and then with `a2[A] c2[C] b2[B] d2[D]`, which shows that B and C are swapped. Only
   pass 2's report has the `out_of_order`. The tray shows no stretch or conflict, since both envelopes
   have an image. It can be signed off, and a clerk gets C's picture for B.
9. **So does a rescan that sees one barcode on two envelopes.** Align log `A B C` with `a[A] b[B] c[C]`,
   and then with `a2[A] dup[A] c2[C]`. It may be a duplicate ballot in B's place, but a count of 3 signs it off.
10. **A barcode never questions a wrong link by hand.** Align log `A B C D` with `a[A] c[] d[D]`, and keep
    position 2 for B. After a clean rescan with `b2[B]`, a clerk still gets c for B, with no conflict.
11. **Another tray's pictures clear a double feed.** Tray U has `x[X] y[Y]`. In tray T, align log `A B`
    with `a[A] q[] b[B]`, and then with `x[] y[]` by mistake. Both are disputed, but the stretch is gone.
    Once a supervisor keeps a and b, T is `ready`, though nobody has looked for the hidden envelope.
12. **A clerk isn't told that an envelope was set aside.** Align log `A B C` with `a[A] x[] c[C]`, and
    set B aside as a misread number. A clerk still gets x for B, and B's page says nothing of it.
13. **A picture that was cut short before it was sent replaces a good one.** Align log `A` with `a[A]`, and
    then with a file of just PNG's first 8 bytes, read as A. A clerk gets the 8 bytes, and the tray can
    be signed off.

### Small things
- A tray of 200,000 numbers of 64 characters takes four sign-offs that set them all aside. The fifth gets
  413 `over_memory`, and saves nothing. Its page still opens.
