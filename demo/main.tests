import system { FakeStdout }

fn explained(word: Str) -> Text {
  var stdout = FakeStdout.new()
  with Console = edit stdout { explain(wordforms.compile(wordforms.parse(somali)), word) }
  stdout.out.utf8_lossy()
}

test "a word is explained, with the forms of its stem" {
  expect explained("gabarta") == """
    gabarta is gabadh (feminine noun definite), usually written gabadha
      gabadh has the forms gabadh, gabadha, gabdho, gabdhaha, gabdhahay, gabadhay, gabdhahayga, gabadhayda

    """

  expect explained("heshay") == """
    heshay is hel (verb past she)
    heshay is hel (verb past you)
      hel has the forms hel, helaa, heshaa, helay, heshay

    """

  expect explained("ilo") == "ilo isn't in the dictionary\n"
}

fn first_line(word: Str) -> Text { explained(word).cut('\n').0 }

test first_line {
  "nimanka"     => "nimanka is nin (masculine noun plural definite)"
  "buugagga"    => "buugagga is buug (masculine noun plural definite)"
  "guryaha"     => "guryaha is guri (masculine noun plural definite)"
  "libaaxyada"  => "libaaxyada is libaax (masculine noun plural definite)"
  "gabdhahayga" => "gabdhahayga is gabadh (feminine noun plural my definite)"
  "sonkorta"    => "sonkorta is sonkor (feminine noun definite)"
  "sonkoro"     => "sonkoro isn't in the dictionary"
  "guryada"     => "guryada isn't in the dictionary"
}

fn forms_of(stem: Str) -> Text {
  dictionary = wordforms.compile(wordforms.parse(somali))
  forms = dictionary.grammars.filter_map(grammar => dictionary.generate(stem, grammar))
  Set.of(forms).keys().join(" ")
}

test forms_of {
  "buug"   => "buug buugga buugag buugagga buugaggay buuggay buuggayga buugaggayga"
  "miis"   => "miis miiska miisas miisaska miisaskay miiskay miiskayga miisaskayga"
  "nin"    => "nin ninka niman nimanka nimankay ninkay ninkayga nimankayga"
  "libaax" => "libaax libaaxa libaaxyo libaaxyada libaaxyaday libaaxay libaaxayga libaaxyadayda"
  "guri"   => "guri guriga guryo guryaha guryahay gurigay gurigayga guryahayga"
  "bil"    => "bil bisha bilo bilaha bilahay bishay bilahayga bishayda"
  "il"     => "il isha indho indhaha indhahay ishay indhahayga ishayda"
  "mindi"  => "mindi mindida mindiyo mindiyaha mindiyahay mindiday mindiyahayga mindidayda"
  "naag"   => "naag naagta naago naagaha naagahay naagtay naagahayga naagtayda"
  "sonkor" => "sonkor sonkorta sonkortay sonkortayda"
  "bax"    => "bax baxaa baxdaa baxay baxday"
  "keen"   => "keen keenaa keentaa keenay keentay"
  "dheh"   => "dheh yidhi tidhi"
}

test "listing one stem's stacked form doesn't reorder the grammars" {
  heading = each("@irregulars", "@variants")
  listed = "{somali}\n{heading}\nnaag | feminine noun plural my definite | naagtayga"
  expect wordforms.compile(wordforms.parse(listed)).grammars
    == wordforms.compile(wordforms.parse(somali)).grammars
}
