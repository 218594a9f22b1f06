import ./samples { gather_rows }

test "names are compared as people read them, and not only in ASCII" {
  (first, second) = each(("Müller", "MÜLLER"), ("Müller", "Mu\u{308}ller"))
  expect gather_rows("{first},North,1\n{second},South,1\n") fails BadFile {
    problem: :respelled(_, _),
    ..,
  }

  expect gather_rows("A,North,1\nA\u{a0},North,1\n").by_name.keys() == ["A"]
}

test "an invisible character can't split a sample or a site" {
  hidden = each("\u{200b}", "\u{200d}", "\u{feff}", "\u{ad}", "\u{2060}")
  expect gather_rows("A1,North,1\nA{hidden}1,South,1\n") fails BadFile {
    line: 3,
    problem: :respelled(_, "A1"),
  }

  expect gather_rows("A,North,1\nB,North {hidden},1\n") fails BadFile {
    line: 3,
    problem: :respelled(_, "North"),
  }
}

test "a no-break space or a doubled space can't split a sample or a site" {
  gap = each("\u{a0}", "  ")
  expect gather_rows("A 1,North,1\nA{gap}1,South,1\n") fails BadFile {
    line: 3,
    problem: :respelled(_, "A 1"),
  }

  expect gather_rows("A,North Farm,1\nB,North{gap}Farm,1\n") fails BadFile {
    line: 3,
    problem: :respelled(_, "North Farm"),
  }
}

test "a name with nothing to see is blank" {
  expect gather_rows("\u{200b},North,1\n") fails BadFile { line: 2, problem: :blank_sample }
  expect gather_rows("A,\u{200b},1\n").by_name.values()[0].site == ""
}

// Every character that leaves no ink, by Unicode's own lists.
fn inkless(property: Str) -> List<Char> {
  ranges = unicode.property_ranges(property) else panic("Unicode has this property")
  var chars = List<Char>()
  for range in ranges.chunks(2) {
    for code in range[0]..=range[1] { chars.push(Char.of(u32(code)) else panic("a character")) }
  }

  chars
}

// A file that's refused has none.
fn count_names(first: Str, second: Str) -> Int {
  samples = gather_rows("\"{first}\",X,1\n\"{second}\",X,1\n").by_name.size catch _ { 0 }
  sites = gather_rows("A,\"{first}\",1\nB,\"{second}\",1\n").by_name.values() catch _ { [] }
  max(samples, Set.of(sites.map(sample => copy sample.site)).size)
}

test "names that have the same words are never taken for two, and others are" {
  for c in inkless("White_Space") { expect count_names("A 1", "A{c}1") < 2 }
  for c in inkless("White_Space") + inkless("Default_Ignorable_Code_Point") {
    for name in ["{c}A 1", "A{c} 1", "A {c} 1", "A 1 {c}"] { expect count_names("A 1", name) < 2 }
    expect count_names("", "{c} {c}") < 2
  }

  expect count_names("1 11", "11 1") == 2
}

test "a name with two spellings is refused" {
  expect gather_rows("A1,North,1\na1,South,1\n") fails BadFile {
    line: 3,
    problem: :respelled("a1", "A1"),
  }

  expect gather_rows("A,North,1\nB,NORTH,1\n") fails BadFile {
    line: 3,
    problem: :respelled("NORTH", "North"),
  }
}

type Language = english | turkish
type Case = unchanged | upper(Language) | lower(Language) | decomposed

// Turkish pairs i with İ, and ı with I.
fn recased(name: Str, way: Case) -> Text {
  match way {
    :unchanged => name
    :upper(:english) => unicode.upper(name)
    :lower(:english) => unicode.lower(name)
    :upper(:turkish) => unicode.upper(name.replace("i", "İ"))
    :lower(:turkish) => unicode.lower(name.replace("I", "ı").replace("İ", "i"))
    :decomposed => unicode.nfd(name)
  }
}

// Each row is one letter, in all its forms.
const alphabet: List<Text> = ["iIıİ", "îÎ", "ịỊ", "íÍ", "sS", "şŞ", "zZ", "żŻ", "eE", "ėĖ"]

type Letter = Int where 0 <= it < 10
type Form = Int where 0 <= it < 4
type Word = List<(Letter, Form)> where 1 <= it.size <= 3

fn written(word: Word, way: Case) -> Text {
  letters = word.map(((letter, form)) => {
    forms = alphabet[letter].char_list()
    "{forms[form % forms.size]}"
  })

  recased(unicode.nfc(letters.join("")), way)
}

test "a name is one name in any case, by either language's rules" (
  word: Word,
  first: Case,
  second: Case,
) {
  expect name_key(written(word, first)) == name_key(written(word, second))
}

test "two names are one just if they have the same letters" (a: Word, b: Word, way: Case) {
  is_same = a.map(letter => letter.0) == b.map(letter => letter.0)
  expect (name_key(written(a, :unchanged)) == name_key(written(b, way))) == is_same
}

// A saved model's corrections are found this way.
test "a key, new or from an older model, stands for its name" (word: Word, way: Case, rest: Text) {
  name = written(word, way)
  expect name_key(unicode.name_key(name)) == name_key(name)

  key = name_key(name + rest)
  expect name_key(key) == key
}
