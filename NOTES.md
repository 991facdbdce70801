# Notes

## Rules that must always hold
1. An image with no barcode is linked automatically only when every best alignment puts it with the
   same envelope.
2. An image is never linked automatically to an envelope other than the one whose barcode it shows.
   A picture that was read with another envelope's barcode never reaches a clerk on a guess alone,
   whichever upload came first. A barcode counts only once its pass is aligned, since a pass may be
   abandoned for its wrong barcodes.
3. Each image belongs to at most one envelope.
4. Rescanning a tray never increases its count of envelopes already logged.
5. No image is ever discarded or replaced, even if its pass is deleted.
6. No gap is hidden: each logged envelope gets an image or is listed as having none. It then needs
   another pass, unless a sign-off that stands has set it aside.
7. Only a supervisor undoes a link, settles a conflict or signs off, and only the team sees any image.
8. A pass never links a picture to a number that its log repeats, and always reports the repeat.
9. A tray reads `signed_off` only if a supervisor's count matched after the tray's last alignment, and
   a clerk can fetch the image of each of its envelopes that isn't set aside.
10. One new, faultless pass of just the `pull` list, with new files and every barcode read, leaves no
    stretch open and none of those envelopes without an image.
11. Nobody edits or removes a sign-off.
12. An aligned pass is never deleted, and a deleted pass is never aligned.
13. Deleting a pass changes no link, conflict, stretch, count or sign-off.
14. No two passes of a tray ever have the same number, even if one was deleted.
15. After a decision on an envelope, a new guess alone never gives clerks its picture.
16. Once a newly aligned pass reports an envelope as out of order, no earlier guess for it reaches a
    clerk unless a barcode or a supervisor confirms it.
17. A tray that may hide an envelope still needs another pass after one made only of files aligned before.

## Other rules

### Trays and envelopes
- Envelope numbers and tray names are compared exactly, so `007` isn't `7` and `a` isn't `A`.
- A number that's logged in two trays is one envelope, and counts in both.
- Of an envelope's equally sure images, a clerk gets the one with the highest pass number.
- `GET /trays?status=` with an empty value gets 400, as an unknown status does.
- A tray with no pass left isn't listed, and its page and a sign-off get 404.

### Passes
- An open or deleted pass links and disputes nothing, and adds no envelope to its tray.
- An open pass's log may be replaced, but an image can't: the same file and barcodes get 200, and anything
  else 409. After a wrong upload, open another pass.
- An upload with unknown query parameters stores nothing, and its `bad_request` names the first of them.
- Any operator may delete any open pass, which then leaves its tray's `passes`. Reading its report, setting
  its log, uploading to it, aligning it or deleting it again gets 404. Its images can be fetched even if the
  tray is gone, but a decision that keeps one gets 400.
- Aligning is refused unless positions 1 to `image_count` are all uploaded, and no others. Aligning
  again changes nothing.
- A pass with no readable barcode is linked by order, if it has as many images as log entries, and
  repeats none of either.
- A repeated number's barcodes are `out_of_order` only in a stretch that doesn't log that number, or
  doesn't log it in that order. Several readings of it in a row count as one.

### Stretches and rescans
- A tray's stretch stays open while one of its envelopes has no image, and isn't in the log of a pass that was
  aligned later. But one that may hide an envelope (`double_feed`, `unlogged_barcode` or `repeated_entry`)
  stays open until all of its envelopes and the two beside it are rescanned, in one pass or several, whatever
  a supervisor links. A barcode that was seen but not logged needn't turn up. For that, a pass is a rescan of
  an envelope that it logs only if all of these hold:
  - It has a higher number than the stretch's pass, and was aligned later.
  - The envelope isn't in a stretch of its own that can't hide one, as when it skips the pictures.
  - Its picture for the envelope, linked or disputed, isn't a file that a pass aligned earlier has, in any
    tray. That isn't asked of the envelopes inside its own stretches.
- The `pull` list is given whole. One that's longer than a pass's 2,000 entries is fed in several, which
  together do what rule 10 promises of one.

### Conflicts and decisions
- Aligning a pass opens a conflict, and lists an upload there as `disputed` and unlinked, in these cases:
  - Another envelope has its file. Both envelopes get the conflict.
  - A supervisor has rejected its file for this envelope. Keeping any upload of the file for this envelope
    ends that rejection.
  - It would be linked by order, and an aligned pass has its file with any barcode but the envelope's. If
    that barcode comes after the link, the barcode's own upload is disputed, even from a stretch, and the
    link stays until a supervisor decides. Neither applies if the envelope has the file by barcode or by a
    supervisor, so sending it with the right barcode corrects a wrong one.
- It opens a conflict with nothing disputed, and with every link made or left in place, in these cases:
  - Two passes give an envelope different pictures, and one was linked by its order alone and isn't a file
    that a supervisor has kept.
  - The envelope is in an `out_of_order` stretch, and has images, all linked by order. That casts no doubt
    on a later guess.
  - The envelope gets a new link by order after any decision, even one that kept nothing, unless the newest
    decision kept that file.
- A decision is refused if the envelope has changed since its `revision` was read. It may keep any image
  of an aligned pass, whatever its barcode, unless another envelope has that file. Its body is limited
  to 64 KiB.

### Sign-offs
- A sign-off closes every stretch of the passes that are aligned by then, for good. It edits no report, link,
  conflict or count.
- A sign-off stands until another of the tray's passes is aligned, or a newer one replaces it. Open
  passes neither prevent nor end it. If an envelope loses its image or is withheld meanwhile, the status
  says so until that's put right.
- While a sign-off stands, what it set aside is left out of that tray's `pull` and `withheld`, and needs
  no pass. A newer sign-off has to set those envelopes aside again.
- A sign-off's note is limited to 2,000 bytes, as a decision's is. One of only spaces isn't empty.
  Something in `set_aside` that can't be an envelope's number makes the body malformed. The body is limited
  to 16 MiB, which holds every envelope that a tray can have.

### Accounts
- A password that the admin chose works until the member changes it.
  To change someone's role or reset their password, remove them and add them again.
- An account that `ADMIN_NAME` creates may remove any admin who was added through `POST /members`, or
  whom an earlier `ADMIN_NAME` created. Any other attempt to remove an admin gets 403, even on oneself.
  One that was created before this rule has no such right, so restart with a new name to get it.
- `ADMIN_NAME` never promotes a member who has that name, and creates an account of a name only once.
  The log warns that no working admin has the name only if it's that of a member who isn't an admin, or
  of a removed account. But a removed account's name that was never in `ADMIN_NAME` makes a new admin.

### Older data
- A pass that an earlier version aligned keeps the links and the effect that it had, and an upgrade opens
  no conflict. So pictures that it linked to a repeated number are served. If it came before rules 15 to
  17, its guesses aren't withheld for an earlier decision, its swaps question no guess, and it's a rescan
  even if its files were old. But a guess of its that a barcode contradicts gets 409 and is in its trays'
  `withheld`, though not in `GET /conflicts`.
