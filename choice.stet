// Decides which of the spellings of one stem and grammar is produced.

import ./pairs { Pair, Symbol }

// The path doesn't have its last pair yet.
pub data Form { grammar: Symbol, spelling: Text, path: List<Pair> }

// This refers to forms by their positions.
pub type Clash = two_standard_forms(Size, Size)

pub fn choose(forms: [Form]) -> Size fails Clash {
  require not forms.is_empty()

  claim fails == forms.any(form => form.spelling != forms[0].spelling)
  claim if succeeds { forms.all(form => form.spelling == forms[result].spelling) }

  if forms.find_where(form => form.spelling != forms[0].spelling) is some(rival) {
    fail Clash.two_standard_forms(0, rival)
  }

  0
}
