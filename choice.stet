// Decides which of the spellings of one stem and grammar is produced.

import ./pairs { Pair, Symbol }

// An extra form counts as regular, since it replaces nothing.
pub type Origin = regular | irregular

// The path doesn't have its last pair yet.
pub data Form { grammar: Symbol, origin: Origin, spelling: Text, path: List<Pair> }

// This refers to forms by their positions.
pub type Clash = nothing_regular | two_standard_forms(Size, Size)

pub fn choose(forms: [Form]) -> Size fails Clash {
  claim fails == (not is_consistent(forms))

  // An irregular form is the one that's produced, and otherwise the regular one is.
  claim if succeeds {
    every form in forms {
      if is_standard(form, forms) { form.spelling == forms[result].spelling }
    }
  }

  regular = forms.find_where(form => form.origin == :regular) else fail Clash.nothing_regular
  standard = forms.find_where(form => form.origin == :irregular) else regular
  for at, form in forms {
    if form.origin == forms[standard].origin and form.spelling != forms[standard].spelling {
      fail Clash.two_standard_forms(standard, at)
    }
  }

  standard
}

spec fn has_irregular(forms: [Form]) -> Bool {
  any form in forms { form.origin == :irregular }
}

spec fn is_standard(form: Form, forms: [Form]) -> Bool {
  form.origin == :irregular or (form.origin == :regular and not has_irregular(forms))
}

spec fn is_consistent(forms: [Form]) -> Bool {
  (any form in forms { form.origin == :regular }) and every a in forms {
    every b in forms {
      if is_standard(a, forms) and is_standard(b, forms) { a.spelling == b.spelling }
    }
  }
}
