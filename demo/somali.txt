// A few Somali words, to show how a lexicon is written. No speaker has checked them.

@groups
consonant | b t j x kh d r s sh dh c g f q k l m n w h y
before-d  | a e i o u ' c d h q w x y
before-g  | aa g i w y
before-a  | ' c h q x

@table masculine-short
masculine noun          | ~
masculine noun definite | ~ka
masculine noun plural   | ~aC   // C is a placeholder, which a change below fills in.

@table masculine-long
masculine noun          | ~
masculine noun definite | ~ka
masculine noun plural   | ~yo

@table feminine
feminine noun          | ~
feminine noun definite | ~ta
feminine noun plural   | ~o

// An article or "my" starts with k or t, depending on the form that it follows.
@table the-k
definite | ~ka

@table the-t
definite | ~ta

@table my-k
my | ~kay | ~key

@table my-t
my | ~tay | ~tey

@after-rows the-k
masculine-short | masculine noun plural
feminine        | feminine noun plural
my-k            | my

@after-rows the-t
masculine-long | masculine noun plural
my-t           | my

@after-rows my-k
masculine-short | masculine noun
masculine-short | masculine noun plural
masculine-long  | masculine noun
feminine        | feminine noun plural

@after-rows my-t
masculine-long | masculine noun plural
feminine       | feminine noun

// Guryo takes k, unlike the other plurals of its table.
@after-forms the-k
guri | masculine noun plural

@after-forms my-k
guri | masculine noun plural

@table verb
verb command     | ~
verb present I   | ~aa
verb present you | ~taa
verb present he  | ~aa
verb present she | ~taa
verb past I      | ~ay  | ~ey
verb past you    | ~tay | ~tey
verb past he     | ~ay  | ~ey
verb past she    | ~tay | ~tey

@changes
C   | [consonant] | [consonant]+a_  // miis, miisas
l+t | sh                            // bil, bisha
o+k | ah                            // gabdho, gabdhaha
o+t | ad                            // libaaxyo, libaaxyada
+t  |             | dh_             // gabadh, gabadha
+t  | t           | sh_             // This takes out the join, so the h of sh counts for nothing below.
+k  | k           | sh_
t   | d           | [before-d]+_    // mindi, mindida
k   | g           | [before-g]+_    // buug, buugga
k   |             | [before-a]+_    // libaax, libaaxa
    | y           | i+_o            // mindi, mindiyo

@stems masculine-short
buug   // book
dab    // fire
miis   // table
nin    // man

@stems masculine-long
libaax // lion
guri   // house

@stems feminine
bil            // month
gabadh | gabar // girl
il             // eye
mindi          // knife
naag           // woman
sonkor         // sugar

@stems verb
bax    // go out
cun    // eat
hel    // find
keen   // bring

@irregulars
nin    | masculine noun plural | niman
guri   | masculine noun plural | guryo
gabadh | feminine noun plural  | gabdho
il     | feminine noun plural  | indho

@variants
buug | masculine noun plural | buugaag

@missing
sonkor | feminine noun plural

@extras
dheh | verb command  | dheh          // say
dheh | verb past he  | yidhi | yiri
dheh | verb past she | tidhi | tiri
