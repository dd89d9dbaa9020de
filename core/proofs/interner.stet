// Carries what's known of packed words over to settings.

part of interner

proof fn words_decide_meaning(interner: Interner) {
  spec rows = interner.configurations.known
  spec words = interner.state.effective.words

  claim every number, row in rows {
    (interner.meanings()[number] == interner.effective_values()) == (row == words)
  }

  claim interner.meanings().has(interner.effective_values()) == rows.has(words)

  // Like the rows, the current words have no bits outside the fields.
  state.masking_adds_no_bits(interner.state)
  state.follows_rule(interner.state)
  prove every number, row in rows {
    (interner.meanings()[number] == interner.effective_values()) == (row == words)
  } by {
    field.packs_one_way(interner.state.layout.fields, row, words)
  }
}

// Settings of the same sizes and effective values are packed into the same words.
pub proof fn packs_alike(left: Interner, right: Interner) {
  require left.maxes() == right.maxes(), left.effective_values() == right.effective_values()

  claim left.hash() == right.hash()

  state.follows_rule(left.state)
  state.follows_rule(right.state)
  state.masking_adds_no_bits(left.state)
  state.masking_adds_no_bits(right.state)
  field.packs_one_way(
    left.state.layout.fields, left.state.effective.words, right.state.effective.words,
  )
}

proof fn is_in_configuration(current: State) {
  require current.is_sound()

  claim row_check.is_configuration(
    current.layout.device, current.layout.fields, current.effective.words,
  )

  state.masking_adds_no_bits(current)
  state.follows_rule(current)
  device.effective_fits(current.layout.device, current.values())
}

spec fn Interner.is_piece_from(self, bytes: [u8], from: Int) -> Bool {
  0 <= from <= @size()
    and piece.parse(bytes) is some(contents)
    and contents.size == bytes.size
    and contents.first == from
    and contents.width == @configurations.width
    and contents.fingerprint == @fingerprint[..]
    and contents.rows == @rows()[from..]
}

proof fn completes_file(saver: Interner, file: [u8], bytes: [u8], from: Int) {
  require saver.is_saved_in(file, from), saver.is_piece_from(bytes, from)

  claim saver.is_saved_in(file + bytes, saver.size())

  next = piece.parse(bytes) else return
  earlier = saver.rows()[..from]
  loader.appends_piece(saver.reader(), file, earlier, bytes, next)
}

// What comes of loading a file of all that an interner has, followed by any bytes.
pub proof fn reloads(saver: Interner, file: [u8], rest: [u8], loaded: Loaded) {
  require saver.is_saved_in(file, saver.size()), loaded.is_read_from(file + rest)
  require saver.device.is_like(loaded.interner.device)

  claim saver.meanings().is_prefix_of(loaded.interner.meanings()) and loaded.used >= file.size
  claim if piece.parse(rest) is none {
    loaded.interner.meanings() == saver.meanings()
      and loaded.used == file.size
      and loaded.reason == if rest.is_empty() { :complete } else { :damaged }
  }

  reader = loaded.interner.reader()
  prove saver.device.maxes() == reader.device.maxes()
  fingerprint.ignores_initial_values(
    saver.device, reader.device, saver.fingerprint, loaded.interner.fingerprint,
  )
  loader.read_alike(saver.reader(), reader, file, [])
  loader.goes_on(reader, file, rest, [])
  prove saver.rows().is_prefix_of(loaded.interner.rows())
}

pub proof fn stays_saved(before: Interner, after: Interner, file: [u8]) {
  require after.has_grown_from(before), before.is_saved_in(file, before.size())

  claim after.is_saved_in(file, before.size())
}
