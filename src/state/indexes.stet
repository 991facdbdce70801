// The keys that a row can be found by, besides its own.
part of state

pub data SightingIndexes { envelope: store.Index<Text> }

pub SightingIndexes is store.Indexes<(Text, EnvelopeNumber), Sighting> {
  fn add_keys(edit self, key: (Text, EnvelopeNumber), _sighting: Sighting) { @envelope.add(key.1) }
}

// A file is known by its hash. Each comment says which images the index has.
pub data ImageIndexes {
  envelope: store.Index<Text>,                        // linked
  file: store.Index<Text>,                            // linked
  file_and_envelope: store.Index<(Text, Text)>,       // linked
  sure_envelope: store.Index<Text>,                   // linked by a barcode or a supervisor
  file_and_sure_envelope: store.Index<(Text, Text)>,  // linked by a barcode or a supervisor
  file_and_rejection: store.Index<(Text, Text)>,      // rejected, under each such envelope
  labeled_file: store.Index<Text>,                    // sent with a barcode, in any pass
  uploaded_file: store.Index<Text>,                   // all, even in open and deleted passes
}

pub ImageIndexes is store.Indexes<ImageId, Image> {
  fn add_keys(edit self, _id: ImageId, image: Image) {
    // A proof can't follow the loop below, so these say which keys the lookups find a row by.
    claim every key: Text {
      @envelope.has(key) == ((old @envelope).has(key) or image.is_linked_to(key))
    }

    claim every key: Text {
      @file.has(key)
        == ((old @file).has(key) or image.link is not none and image.upload.file.sha256 == key)
    }

    claim every key: (Text, Text) {
      @file_and_rejection.has(key)
        == ((old @file_and_rejection).has(key)
          or image.upload.file.sha256 == key.0 and image.rejected_for.any(it => it == key.1))
    }

    claim every key: Text {
      @sure_envelope.has(key)
        == ((old @sure_envelope).has(key)
          or image.is_linked_to(key) and image.link?.basis != :order)
    }

    claim every key: (Text, Text) {
      @file_and_sure_envelope.has(key)
        == ((old @file_and_sure_envelope).has(key)
          or image.upload.file.sha256 == key.0
            and image.is_linked_to(key.1)
            and image.link?.basis != :order)
    }

    claim every key: Text {
      @labeled_file.has(key)
        == ((old @labeled_file).has(key)
          or image.upload.barcodes.size > 0 and image.upload.file.sha256 == key)
    }

    claim every key: Text {
      @uploaded_file.has(key) == ((old @uploaded_file).has(key) or image.upload.file.sha256 == key)
    }

    file = image.upload.file.sha256
    @uploaded_file.add(file)
    for envelope in image.rejected_for { @file_and_rejection.add((file, envelope)) }
    if not image.upload.barcodes.is_empty() { @labeled_file.add(file) }
    link = image.link else return
    @envelope.add(link.envelope)
    @file.add(file)
    @file_and_envelope.add((file, link.envelope))
    if link.basis is :order { return }
    @sure_envelope.add(link.envelope)
    @file_and_sure_envelope.add((file, link.envelope))
  }
}
