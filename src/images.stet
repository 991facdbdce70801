// The routes that upload and download an image by its place in a pass.
import error
import json { Json }
import url
import server/attachments
import server/http { Request }
import server/rules
import server/verbs { Verbs }
import ./access { Clerk, Operator }
import ./alignment { Barcodes, max_pass_size }
import ./names { EnvelopeNumber, TrayName }
import ./passes
import ./state { Basis, database, Image, ImageId, Upload }

const max_image_bytes = 10 << 20

// Files count against their tray.
pub const tray_quota = attachments.Options {
  max_bytes_per_owner: 64 << 30,
  max_files_per_owner: passes.max_passes_per_tray * max_pass_size,
}

pub fn add_routes(edit router: http.Router<Text>) {
  router.stream("GET /trays/:tray/passes/:pass/images/:position", download)
  router.with(http.Options { max_body: max_image_bytes, stream_body: true }, group => {
    group.write_stream("PUT /trays/:tray/passes/:pass/images/:position", upload)
  })
}

pub data ImageView {
  id: ImageId,
  url: Text,
  sha256: Text,
  barcodes: Barcodes,
  envelope: Text?,
  linked_by: Basis?,
}

pub ImageView is Json { writes_null = true }

pub fn view(id: ImageId, image: Image) -> ImageView {
  ImageView {
    id,
    url: "/trays/{id.tray}/passes/{id.pass}/images/{id.position}",
    sha256: image.upload.file.sha256,
    barcodes: image.upload.barcodes,
    envelope: image.link?.envelope,
    linked_by: image.link?.basis,
  }
}

type Position = Int where 1 <= it <= max_pass_size
type FewBarcodes = List<EnvelopeNumber> where it.size <= 8

data Read is http.Query { barcode: FewBarcodes = [] }

// An image is never replaced, so to ignore a misspelled parameter would lose its barcode for good.
fn check_parameters(request: Request) {
  query = request.target().cut('?').1 else return
  if url.parse_query(query).first_where(it => it.name != "barcode") is some(unknown) {
    fail error.with_field(
      error.bad_request("is unknown. An upload takes only barcode."),
      unknown.name,
    )
  }
}

fn upload(
  operator: Operator,
  edit out: http.Stream,
  request: Request,
  tray: TrayName,
  pass: Int,
  position: Position,
  query: http.Later<Read>,
) {
  check_parameters(request)
  id = ImageId { tray, pass, position }

  // A barcode that's read twice on one image is still one envelope.
  var barcodes: Barcodes = query.read().barcode.sorted()
  barcodes.dedup()

  attachments.receive_only(
    [:png, :jpeg, :gif, :webp],
    request,
    rules.caller(operator.caller),
    database.upload_folder(),
    max_image_bytes,
    edit out,
    database,
    (state, _) => {
      state.check_open(tray, pass)
      tray
    },
    (state, _, file, file_type) => {
      // The library has just run the check above again, but a proof doesn't know that.
      state.check_open(tray, pass)
      if state.images.get(id) is some(earlier) {
        if earlier.upload.file.sha256 != file.sha256 or earlier.upload.barcodes != barcodes {
          fail error.conflict("That position has another image.", code: "position_taken")
        }

        return http.json_of(200, view(id, earlier))
      }

      image = Image { upload: Upload { file, media_type: file_type.media_type, barcodes } }
      state.images.insert(id, image)
      http.json_of(201, view(id, image))
    },
  )
}

fn download(
  _: Clerk,
  edit out: http.Stream,
  request: Request,
  tray: TrayName,
  pass: Int,
  position: Position,
) {
  id = ImageId { tray, pass, position }
  send(request, database.read(request, state => error.found(state.images.get(id))), edit out)
}

pub fn send(request: Request, image: Image, edit out: http.Stream) {
  attachments.show(
    request,
    database.upload_folder(),
    image.upload.file,
    image.upload.media_type,
    edit out,
  )
}
