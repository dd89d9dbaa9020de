// Carries what's known of packed words over to settings.

part of interner

proof fn words_decide_meaning(interner: Interner) {
  spec rows = interner.configurations.known
  spec words = interner.state.effective.words

  claim every number, row in rows {
    (interner.meanings()[number] == interner.effective_values()) == (row == words)
  }

  claim interner.meanings().has(interner.effective_values()) == rows.has(words)

  state.masking_adds_no_bits(interner.state)
  state.follows_rule(interner.state)
  prove every number, row in rows {
    (interner.meanings()[number] == interner.effective_values()) == (row == words)
  } by {
    field.packs_one_way(interner.state.layout.fields, row, words)
  }
}
