# Return Envelope Image Index

An HTTP service that aligns a sorter's photographs of return envelopes with its log. It links each
image to an envelope where that's certain, and reports the stretches that need another pass.

## Running it
    stet build
    ADMIN_NAME=ada ADMIN_PASSWORD='a long password' tmp/main

It listens on 127.0.0.1:8080 (`HOST`, `PORT`) and saves in data/ (`DATA`). In another shell, upload a
made-up pass of six envelopes in which the camera missed one:

```sh
TOKEN=$(curl -s 127.0.0.1:8080/login --json '{"name":"ada","password":"a long password"}' |
  sed 's/.*"token":"\([^"]*\)".*/\1/')
api() { route=$1; shift; curl -s -w '\n' -H "Authorization: Bearer $TOKEN" "127.0.0.1:8080$route" "$@"; }
picture() { printf '\211PNG\r\n\032\nmade-up picture %s' "$1" | api "/trays/T1/passes/1/images/$1" -X PUT --data-binary @-; }

api /trays/T1/passes -X POST
api /trays/T1/passes/1/log -X PUT --json '{"envelopes":["E1","E2","E3","E4","E5","E6"]}'
picture '1?barcode=E1'; picture 2; picture '3?barcode=E3'; picture 4; picture '5?barcode=E6'
api /trays/T1/passes/1/align --json '{"image_count":5}'

api /envelopes/E2/image   # Picture 2, which can only be E2.
api /trays/T1             # Picture 4 may be E4 or E5, so they need another pass.

# A supervisor looks at picture 4, and links it by hand.
api /envelopes/E5/decisions --json '{"revision":0,"keep":[{"tray":"T1","pass":1,"position":4}]}'
```

## Routes
The roles are clerk, operator, supervisor and admin, and each includes those before it. An error is
like `{"error":"no_image","message":"…"}`. A list takes `?limit=` and `?from=`, the last page's `next`.

| Route | Role | What it does |
|-|-|-|
| `POST /trays/:tray/passes` | operator | Opens the tray's next pass |
| `PUT /trays/:tray/passes/:pass/log` | operator | Sets its log: `{envelopes}`, in order |
| `PUT /trays/:tray/passes/:pass/images/:position` | operator | Stores a PNG, JPEG, GIF or WebP. Positions count from 1. Add `?barcode=` for each barcode read |
| `POST /trays/:tray/passes/:pass/align` | operator | Takes `{image_count}`, aligns the pass, closes it and returns its report |
| `GET /trays/:tray/passes/:pass` | clerk | The report: the log, each image's envelope, and the stretches |
| `GET /trays/:tray/passes/:pass/images/:position` | clerk | Any image, linked or not |
| `GET /trays` | clerk | Lists the trays that have an aligned pass |
| `GET /trays/:tray` | clerk | Its count, its envelopes without an image, and the stretches that are still open |
| `GET /envelopes/:number` | clerk | Its trays, images, conflict, decisions and `revision` |
| `GET /envelopes/:number/image` | clerk | Its surest image, or 404 `no_image`, or 409 `in_conflict` |
| `GET /conflicts` | clerk | Lists the envelopes that passes disagree about |
| `POST /envelopes/:number/decisions` | supervisor | Takes `{revision, keep, note?}`. Links the images in `keep`, unlinks the envelope's others, and ends its conflict |
| `POST /members`, `GET /members`, `DELETE /members/:id` | admin | Accounts. A new one is `{name, password, role}` |
| `POST /logout`, `POST /password` | clerk | The second takes `{old_password, new_password}` |
| `POST /login`, `GET /healthz` | anyone | The first takes `{name, password}`, and returns a `token` |

A tray's name or an envelope's number is 1 to 64 letters, digits, `-` or `_`. A tray may have 100
passes and 64 GiB, a pass 2,000 entries and 2,000 images, and an image 10 MiB and 8 barcodes.

## How a pass is aligned
An alignment pairs images with log entries, one to one and in order. An image with a barcode can only
be paired with that envelope. The best alignments match the most barcodes, and then pair the most
images. The barcodes on whose places they all agree cut the pass into stretches. If a stretch has one
of these problems, it's reported, and none of its images is linked.

| Problem | The stretch has |
|-|-|
| `skipped_picture` | Fewer pictures than envelopes |
| `double_feed` | More pictures than envelopes, or a picture with two barcodes |
| `unlogged_barcode` | A barcode that isn't in the log |
| `out_of_order` | A logged barcode with no certain place, or an envelope that was seen elsewhere |
| `repeated_entry` | An envelope that the log lists more than once |
| `repeated_file` | A file that the pass has more than once |

A rescan is another pass of the same tray, and may cover any part of it in any order.

## What's proved, and what isn't
**Proved of the function that picks a pass's links,** for every log and list of images:
- It links an image only if every best alignment puts it with that envelope.
- It never links an image that shows another envelope's barcode.

That it's given the right uploads, and that its links are saved as picked, is only tested. So is that
it links all that it should, which is compared with trying every alignment of small passes.

**Proved of every route,** taking the store library on trust:
- No image's record is removed, or given another file or other barcodes.
- Once a tray's count is saved, it never changes. That it's right to begin with is only tested.
- No pass or logged envelope is removed, and an aligned pass's log and stretches never change.

**Checked on every change:** one file isn't linked to two envelopes, even if it's uploaded twice (one
upload has room for only one link); nobody below a supervisor changes a link or ends a conflict; and
no decision is edited or removed.

**Only tested:** finding stretches and conflicts, that each logged envelope has an image or is
reported, which image a clerk gets, the roles, races, crashes and disk faults, and the largest pass.
