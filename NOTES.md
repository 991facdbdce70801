# Notes

## Open questions
None.

## Rules that must always hold
1. An image with no barcode is linked automatically only when every best alignment puts it with the
   same envelope.
2. An image is never linked automatically to an envelope other than the one whose barcode it shows.
   A picture that was read with another envelope's barcode never reaches a clerk on a guess alone,
   whichever upload came first. A barcode counts only once its pass is aligned, since a pass may be
   abandoned for its wrong barcodes.
3. Each image belongs to at most one envelope.
4. Rescanning a tray never increases its count of envelopes already logged.
5. No image is ever discarded or replaced, even if its pass is deleted.
6. No gap is hidden: each logged envelope gets an image or is listed as having none. It then needs
   another pass, unless a sign-off that stands has set it aside.
7. Only a supervisor undoes a link, settles a conflict or signs off, and only the team sees any image.
8. A pass never links a picture to a number that its log repeats, and always reports the repeat.
9. A tray reads `signed_off` only if a supervisor's count matched after the tray's last alignment, and
   a clerk can fetch the image of each of its envelopes that isn't set aside.
10. One new, faultless pass of just the `pull` list, with new files and every barcode read, leaves no
    stretch open and none of those envelopes without an image.
11. Nobody edits or removes a sign-off.
12. An aligned pass is never deleted, and a deleted pass is never aligned.
13. Deleting a pass changes no link, conflict, stretch, count or sign-off.
14. No two passes of a tray ever have the same number, even if one was deleted.
15. After a decision on an envelope, a new guess alone never gives clerks its picture.
16. Once a newly aligned pass reports an envelope as out of order, no earlier guess for it reaches a
    clerk unless a barcode or a supervisor confirms it.
17. A tray that may hide an envelope still needs another pass after one made only of files aligned before.

## Other rules
- Envelope numbers and tray names are compared exactly, so `007` isn't `7` and `a` isn't `A`.
- An upload with any query parameter but `barcode` gets 400 `bad_request`, which names the first such
  one, and stores nothing. Other routes ignore a parameter that they don't know.
- The first aligned pass fixes a tray's count. An envelope that only a rescan logs is indexed, and is
  listed apart.
- A pass with no readable barcode is linked by order, if it has as many images as log entries, and
  repeats none of either.
- A repeated number's barcodes are `out_of_order` only in a stretch that doesn't log that number, or
  doesn't log it in that order. Several readings of it in a row count as one.
- An open pass links, counts and disputes nothing. Its log may be replaced, but an image can't: the same
  file and barcodes get 200, and anything else 409. After a wrong upload, open another pass.
- Any operator may delete any open pass. It leaves its tray's `passes`, but still counts toward the 100.
  Reading its report, setting its log, uploading to it, aligning it or deleting it again gets 404.
- A deleted pass's images link and dispute nothing. A decision that keeps one gets 400. They can still be
  fetched, even if the tray is gone, and count toward its 64 GiB.
- A tray with no pass left isn't listed, and its page and a sign-off get 404. Opening a pass under its
  name brings it back, with the next number.
- Aligning is refused unless positions 1 to `image_count` are all uploaded, and no others. Aligning
  again changes nothing.
- A tray's stretch stays open while one of its envelopes has no image and hasn't been rescanned. If it
  may hide an envelope (`double_feed`, `unlogged_barcode` or `repeated_entry`), it stays open until all
  of its envelopes and the two beside it are rescanned, whatever a supervisor links. For that, a rescan
  is a pass that has a higher number and was aligned later. It doesn't count where it has a stretch of
  its own that can't hide one, as when it skips the pictures. The envelopes may be rescanned in separate
  passes, and a barcode that was seen but not logged needn't turn up.
- For a stretch that may hide an envelope, a pass also isn't a rescan of an envelope if its picture for it,
  linked or disputed, is a file that any pass aligned earlier has, in any tray. That doesn't apply to the
  envelopes inside the pass's own stretches.
- The `pull` list is given whole. One that's longer than a pass's 2,000 entries is fed in several, which
  together do what rule 10 promises of one. A tray that has had 100 passes still takes no more.
- A sign-off closes every stretch of the passes that are aligned by then, for good. Their reports stay
  as they were, and so do all links, conflicts and `envelopes_logged`.
- A sign-off stands until another of the tray's passes is aligned, or a newer one replaces it. Open
  passes neither prevent nor end it. If an envelope loses its image or is withheld meanwhile, the status
  says so until that's put right.
- While a sign-off stands, what it set aside is left out of that tray's `pull` and `withheld`, and needs
  no pass. A newer sign-off has to set those envelopes aside again.
- A sign-off's note is limited to 2,000 bytes, as a decision's is. One of only spaces isn't empty.
  Something in `set_aside` that can't be an envelope's number makes the body malformed. The body is limited
  to 16 MiB, which holds every envelope that a tray can have.
- A tray's `revision` counts only its aligned passes and sign-offs, so a decision doesn't make it stale.
- `GET /trays?status=` with an empty value gets 400, as an unknown status does.
- A number that's logged in two trays is one envelope, and counts in both.
- A clerk gets the image that a supervisor chose, else one linked by barcode, else one linked by
  order. Among equals it's the one with the highest pass number. During a conflict they get 409 if
  there are only guesses, or if a file is disputed.
- Links in older data stay as they were saved, and no conflict is opened for them. A guess there that a
  barcode contradicts gets 409 and is in its trays' `withheld`, but not in `GET /conflicts`. Pictures
  that were linked to a repeated number are still served.
- A pass that was aligned before rules 15 to 17 keeps the effect that it had. Its guesses aren't withheld
  for an earlier decision, its swaps question no guess, and it's a rescan even if its files were old.
- Two passes conflict if they give an envelope different pictures and one was linked by its order alone,
  or if they put the very same file with different envelopes.
- Aligning a pass opens a conflict for each of an `out_of_order` stretch's envelopes that has images, all
  linked by order. That disputes no image and undoes no link, and casts no doubt on a later guess.
- A file isn't linked automatically if another envelope has it, or if a supervisor has rejected it for
  this one. It's listed as `disputed` in a conflict instead. Keeping any upload of the file for this
  envelope ends that rejection.
- An upload is also `disputed`, in place of a link by order, if an aligned pass has its file with any
  barcode but the envelope's. If that barcode comes after the link, its own upload is `disputed`, even
  from a stretch, and the link stays until a supervisor decides. Neither applies if the envelope has
  the file by barcode or by a supervisor, so sending it with the right barcode corrects a wrong one.
- A decision is refused if the envelope has changed since its `revision` was read. It may keep any image
  of an aligned pass, whatever its barcode, unless another envelope has that file. Its body is limited
  to 64 KiB.
- After any decision on an envelope, even one that keeps nothing, a new link by order opens a conflict,
  unless the newest decision kept that file. The link is still made.
- A password that the admin chose works until the member changes it.
  To change someone's role or reset their password, remove them and add them again.
- An account that `ADMIN_NAME` creates may remove any admin who was added through `POST /members`, or
  whom an earlier `ADMIN_NAME` created. Any other attempt to remove an admin gets 403, even on oneself.
  One that was created before this rule has no such right, so restart with a new name to get it.
- `ADMIN_NAME` never promotes a member who has that name, and creates an account of a name only once.
  The log warns that no working admin has the name only if it's that of a member who isn't an admin, or
  of a removed account. But a removed account's name that was never in `ADMIN_NAME` makes a new admin.
