// A model's edition, which keeps a download from resuming on another model.
part of wire

pub spec fn edition_input(patches: [Patch]) -> List<u8> { patches.flat_map(patch_bytes) }

// SHA-256 is only defined up to about this size.
pub spec fn is_edition_of(edition: Digest, patches: [Patch]) -> Bool {
  edition_input(patches).size >= 1 << 60 or edition == sha256.sha256_of(edition_input(patches))
}

pub fn edition_of(patches: [Patch]) -> Digest {
  claim is_edition_of(result, patches)

  var hash = Sha256.new(), bytes = List<u8>()
  for at, patch in patches {
    invariant if edition_input(patches[..at]).size < 1 << 60 {
      hash.has_input(edition_input(patches[..at]))
    }

    bytes.clear()
    put_patch(edit bytes, patch)
    hash.add(bytes)
  }

  hash.digest()
}

// Any change to the patches changes what's hashed, since they could be read back from it. So two
// models can only share an edition if SHA-256 has a collision.
pub proof fn edition_covers_every_change(patches: [Patch], others: [Patch]) {
  require edition_input(patches) == edition_input(others)
  require edition_input(patches).size <= Size.max_items()
  claim patches == others

  if patches.size > 0 {
    prove edition_input(patches) == patch_bytes(patches[0]) + edition_input(patches[1..])
  }

  if others.size > 0 {
    prove edition_input(others) == patch_bytes(others[0]) + edition_input(others[1..])
  }

  if patches.size > 0 and others.size > 0 {
    prove first_patch(edition_input(patches)) == patches[0]
    prove first_patch(edition_input(patches)) == others[0]
    edition_covers_every_change(patches[1..], others[1..])
  }
}

// Only the proof above uses this.
fn first_patch(bytes: [u8]) -> Patch? {
  claim never panics
  claim terminates
  claim every patch: Patch {
    if bytes.starts_with(patch_bytes(patch)) { result == patch }
  }

  var input = cursor.new(bytes)
  read_patch(edit input) catch _ { none }
}
