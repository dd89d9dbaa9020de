// What's known of an interner's packed words, and why that carries over to its settings.

part of interner

// It loads bytes as it did before, and still has the same rows under the same numbers.
pub spec fn Interner.has_grown_from(self, before: Interner) -> Bool {
  identical(@reader(), before.reader()) and before.rows().is_prefix_of(@rows())
}

// The answer is the row that has the current words, which was added if there was none.
spec fn Interner.has_answered(self, answer: Interned, before: Interner) -> Bool {
  words = before.state.effective.words
  known = before.configurations.known
  @has_same_settings(before)
    and answer.is_new == not known.has(words)
    and @hits.total() == before.hits.total() + Int(not answer.is_new)
    and (not answer.is_new or known.size < before.configurations.max_size)
    and @configurations.known == (if answer.is_new { known + [words] } else { known })
    and answer.number < @configurations.known.size
    and @configurations.known[answer.number] == words
}

spec fn Interner.has_refused(self, before: Interner) -> Bool {
  @has_same_settings(before)
    and @configurations.known == before.configurations.known
    and not @configurations.known.has(@state.effective.words)
    and @size() == @configurations.max_size
    and @hits == before.hits
}

spec fn Interner.has_same_settings(self, before: Interner) -> Bool {
  identical(@device, before.device)
    and @fingerprint == before.fingerprint
    and identical(@state.layout, before.state.layout)
    and identical(@state.effective, before.state.effective)
    and @configurations.max_size == before.configurations.max_size
}

spec fn leads_to(configurations: FlatTable, transition: Transition, to: u32) -> Bool {
  transition.from < configurations.size
    and to < configurations.size
    and every at in 0..configurations.width {
      configurations.known[to][at]
        == if at == transition.positions[0] {
          transition.words[0]
        } else if at == transition.positions[1] {
          transition.words[1]
        } else {
          configurations.known[transition.from][at]
        }
    }
}

proof fn words_decide_meaning(interner: Interner) {
  spec rows = interner.configurations.known
  spec words = interner.state.effective.words

  claim every number, row in rows {
    (interner.meanings()[number] == interner.effective_values()) == (row == words)
  }

  claim interner.meanings().has(interner.effective_values()) == rows.has(words)

  // Like the rows, the current words have no bits outside the fields.
  state.masking_adds_no_bits(interner.state)
  state.follows_rule(interner.state)
  prove every number, row in rows {
    (interner.meanings()[number] == interner.effective_values()) == (row == words)
  } by {
    field.packs_one_way(interner.state.layout.fields, row, words)
  }
}

// Settings of the same sizes and effective values are packed into the same words.
pub proof fn packs_alike(left: Interner, right: Interner) {
  require left.maxes() == right.maxes(), left.effective_values() == right.effective_values()

  claim left.hash() == right.hash()

  state.follows_rule(left.state)
  state.follows_rule(right.state)
  state.masking_adds_no_bits(left.state)
  state.masking_adds_no_bits(right.state)
  field.packs_one_way(
    left.state.layout.fields, left.state.effective.words, right.state.effective.words,
  )
}

proof fn is_in_configuration(current: State) {
  require current.is_sound()

  claim row_check.is_configuration(
    current.layout.device, current.layout.fields, current.effective.words,
  )

  state.masking_adds_no_bits(current)
  state.follows_rule(current)
  device.effective_fits(current.layout.device, current.values())
}

spec fn Interner.is_piece_from(self, bytes: [u8], from: Int) -> Bool {
  0 <= from <= @size()
    and piece.parse(bytes) is some(contents)
    and contents.size == bytes.size
    and contents.first == from
    and contents.width == @configurations.width
    and contents.fingerprint == @fingerprint[..]
    and contents.rows == @rows()[from..]
}

proof fn completes_file(saver: Interner, file: [u8], bytes: [u8], from: Int) {
  require saver.is_saved_in(file, from), saver.is_piece_from(bytes, from)

  claim saver.is_saved_in(file + bytes, saver.size())

  next = piece.parse(bytes) else return
  earlier = saver.rows()[..from]
  loader.appends_piece(saver.reader(), file, earlier, bytes, next)
}

// What comes of loading a file of all that an interner has, followed by any bytes.
pub proof fn reloads(saver: Interner, file: [u8], rest: [u8], loaded: Loaded) {
  require saver.is_saved_in(file, saver.size()), loaded.is_read_from(file + rest)
  require saver.device.is_like(loaded.interner.device)

  claim saver.meanings().is_prefix_of(loaded.interner.meanings()) and loaded.used >= file.size
  claim if piece.parse(rest) is none {
    loaded.interner.meanings() == saver.meanings()
      and loaded.used == file.size
      and loaded.reason == if rest.is_empty() { :complete } else { :damaged }
  }

  reader = loaded.interner.reader()
  prove saver.device.maxes() == reader.device.maxes()
  fingerprint.ignores_initial_values(
    saver.device, reader.device, saver.fingerprint, loaded.interner.fingerprint,
  )
  loader.read_alike(saver.reader(), reader, file, [])
  loader.goes_on(reader, file, rest, [])
  prove saver.rows().is_prefix_of(loaded.interner.rows())
}

pub proof fn stays_saved(before: Interner, after: Interner, file: [u8]) {
  require after.has_grown_from(before), before.is_saved_in(file, before.size())

  claim after.is_saved_in(file, before.size())
}
