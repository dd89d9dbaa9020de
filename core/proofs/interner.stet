// Carries what's known of packed words over to settings.

part of interner

proof fn words_decide_meaning(interner: Interner) {
  spec rows = interner.configurations.known
  spec words = interner.state.effective.words

  claim every number, row in rows {
    (interner.meanings()[number] == interner.effective_values()) == (row == words)
  }

  claim interner.meanings().has(interner.effective_values()) == rows.has(words)

  // Like the rows, the current words have no bits outside the fields.
  state.masking_adds_no_bits(interner.state)
  state.follows_rule(interner.state)
  prove every number, row in rows {
    (interner.meanings()[number] == interner.effective_values()) == (row == words)
  } by {
    field.packs_one_way(interner.state.layout.fields, row, words)
  }
}

// Settings of the same sizes and effective values are packed into the same words.
pub proof fn packs_alike(left: Interner, right: Interner) {
  require left.maxes() == right.maxes(), left.effective_values() == right.effective_values()

  claim left.hash() == right.hash()

  state.follows_rule(left.state)
  state.follows_rule(right.state)
  state.masking_adds_no_bits(left.state)
  state.masking_adds_no_bits(right.state)
  field.packs_one_way(
    left.state.layout.fields, left.state.effective.words, right.state.effective.words,
  )
}

proof fn is_in_configuration(current: State) {
  require current.is_sound()

  claim row_check.is_configuration(
    current.layout.device, current.layout.fields, current.effective.words,
  )

  state.masking_adds_no_bits(current)
  state.follows_rule(current)
  device.effective_fits(current.layout.device, current.values())
}
