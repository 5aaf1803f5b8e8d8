import system { FakeStdout }

fn explained(word: Str) -> Text {
  var stdout = FakeStdout.new()
  with Console = edit stdout { explain(wordforms.compile(wordforms.parse(somali)), word) }
  stdout.out.utf8_lossy()
}

test "a word is explained, with the forms of its stem" {
  expect explained("gabarta") == """
    gabarta is gabadh (feminine noun definite), usually written gabadha
      gabadh has the forms gabadh, gabadha, gabdho

    """

  expect explained("heshay") == """
    heshay is hel (verb past she)
    heshay is hel (verb past you)
      hel has the forms hel, helaa, heshaa, helay, heshay

    """

  expect explained("ilo") == "ilo isn't in the dictionary\n"
}

fn forms_of(stem: Str) -> Text {
  dictionary = wordforms.compile(wordforms.parse(somali))
  forms = dictionary.grammars.filter_map(grammar => dictionary.generate(stem, grammar))
  Set.of(forms).keys().join(" ")
}

test forms_of {
  "buug"   => "buug buugga buugag"
  "miis"   => "miis miiska miisas"
  "nin"    => "nin ninka niman"
  "libaax" => "libaax libaaxa libaaxyo"
  "guri"   => "guri guriga guryo"
  "bil"    => "bil bisha bilo"
  "il"     => "il isha indho"
  "mindi"  => "mindi mindida mindiyo"
  "naag"   => "naag naagta naago"
  "bax"    => "bax baxaa baxdaa baxay baxday"
  "keen"   => "keen keenaa keentaa keenay keentay"
  "dheh"   => "dheh yidhi tidhi"
}
