// Decides which of the spellings of one stem and grammar is produced, and which are only accepted.

import ./pairs { Pair, Symbol }

must not panic

// An extra form counts as regular, since it replaces nothing. A regular variant comes from a
// variant of the stem or of the ending.
pub type Origin = regular | irregular | regular_variant | listed_variant

// The path doesn't have its last pair yet.
pub data Form { grammar: Symbol, origin: Origin, spelling: Text, path: List<Pair> }

// These two refer to forms by their positions.
pub data Choice { standard: Size, variants: List<Size> }
pub type Clash = nothing_regular | two_standard_forms(Size, Size) | variant_is_standard(Size)

pub fn choose(forms: [Form]) -> Choice fails Clash {
  claim fails == (not is_consistent(forms))

  // An irregular form is the one that's produced, and otherwise the regular one is.
  claim if succeeds {
    is_standard(forms[result.standard], forms) and every form in forms {
      if is_standard(form, forms) { form.spelling == forms[result.standard].spelling }
    }
  }

  // What's produced is never a spelling that the speakers listed as its variant.
  claim if succeeds {
    every form in forms {
      if form.origin == :listed_variant { form.spelling != forms[result.standard].spelling }
    }
  }

  // Nothing but a variant is accepted beside it, so a replaced form is gone.
  claim if succeeds {
    every at in result.variants { is_variant(forms[at], forms) }
  }

  // No variant is lost, and no spelling is kept twice.
  claim if succeeds {
    every form in forms {
      if is_variant(form, forms) { keeps(result, forms, form.spelling) }
    }
  }

  claim if succeeds { has_no_repeats(result, forms) }

  // Each position is that of a form.
  claim if succeeds {
    result.standard < forms.size and every at in result.variants { at < forms.size }
  }

  claim if fails clash { has_clash(forms, clash) }

  standard = find_standard(forms)
  var variants = List<Size>(), seen = Set<Text>()
  for at, form in forms {
    invariant every kept in variants { kept < forms.size and seen.has(forms[kept].spelling) }
    invariant every spelling in seen {
      any kept in variants { forms[kept].spelling == spelling }
    }

    is_accepted = match form.origin {
      :regular | :irregular => false
      :regular_variant => forms[standard].origin == :regular
      :listed_variant => true
    }

    if not is_accepted or form.spelling == forms[standard].spelling { continue }
    if seen.add(form.spelling) { variants.push(at) }
  }

  Choice { standard, variants }
}

fn find_standard(forms: [Form]) -> Size fails Clash {
  claim if succeeds { result < forms.size }

  regular = forms.find_where(form => form.origin == :regular) else fail Clash.nothing_regular
  standard = forms.find_where(form => form.origin == :irregular) else regular
  for at, form in forms {
    is_same = form.spelling == forms[standard].spelling
    if form.origin == forms[standard].origin and not is_same {
      fail Clash.two_standard_forms(standard, at)
    }

    if form.origin == :listed_variant and is_same { fail Clash.variant_is_standard(at) }
  }

  standard
}

pub spec fn has_irregular(forms: [Form]) -> Bool {
  any form in forms { form.origin == :irregular }
}

pub spec fn is_standard(form: Form, forms: [Form]) -> Bool {
  form.origin == :irregular or (form.origin == :regular and not has_irregular(forms))
}

// An irregular form replaces the regular one's variants too.
pub spec fn is_variant(form: Form, forms: [Form]) -> Bool {
  form.origin == :listed_variant or (form.origin == :regular_variant and not has_irregular(forms))
}

spec fn is_consistent(forms: [Form]) -> Bool {
  (any form in forms { form.origin == :regular }) and every a in forms {
    every b in forms {
      (if is_standard(a, forms) and is_standard(b, forms) { a.spelling == b.spelling })
        and if is_standard(a, forms) and b.origin == :listed_variant { a.spelling != b.spelling }
    }
  }
}

pub spec fn has_clash(forms: [Form], clash: Clash) -> Bool {
  match clash {
    :nothing_regular => every form in forms { form.origin != :regular }
    :two_standard_forms(first, second) => first < forms.size
      and second < forms.size
      and is_standard(forms[first], forms)
      and is_standard(forms[second], forms)
      and forms[first].spelling != forms[second].spelling
    :variant_is_standard(at) => at < forms.size
      and forms[at].origin == :listed_variant
      and any form in forms {
        is_standard(form, forms) and form.spelling == forms[at].spelling
      }
  }
}

pub spec fn keeps(choice: Choice, forms: [Form], spelling: Text) -> Bool {
  forms[choice.standard].spelling == spelling
    or any at in choice.variants { forms[at].spelling == spelling }
}

pub spec fn has_no_repeats(choice: Choice, forms: [Form]) -> Bool {
  every i, at in choice.variants {
    forms[at].spelling != forms[choice.standard].spelling
      and every j in 0..i { forms[choice.variants[j]].spelling != forms[at].spelling }
  }
}
