import ./given_names { men, women }

expect standard_name("Jóni Einarssyni") == ("Jón Einarsson", Sex.male)
expect standard_name("Guðrúnar Ólafsdóttur") == ("Guðrún Ólafsdóttir", Sex.female)
expect standard_name("Sigríði Bjarnad.") == ("Sigríður Bjarnadóttir", Sex.female)
expect standard_name("Helga") == ("Helga", Sex.female)
expect standard_name("Helga Jónssyni") == ("Helgi Jónsson", Sex.male)
expect standard_name("Zophonías") == ("Zophonías", Sex.unknown)

test "the later given names are put in the nominative, and nothing else is" {
  (written, label) = each(
    ("Jóns Helga", "Jón Helgi"),
    ("Sigurð Þórð Einarsson", "Sigurður Þórður Einarsson"),
    ("Guðrúnar Ljótunnar Maríu Oddsdóttur", "Guðrún Ljótunnar María Oddsdóttir"),
    ("Ljótunnar Sigríðar Oddsdóttur", "Ljótunnar Sigríður Oddsdóttir"),
    ("Önnu Maríu Briem", "Anna María Briem"),
    ("Anna Maria Jonsen", "Anna María Jonsen"),
    ("Jón Páls", "Jón Páls"),
    ("Helga Páls", "Helga Páls"),
    ("Jón Guðný", "Jón Guðný"),
    ("Anna Gunna Jónsdóttir", "Anna Gunna Jónsdóttir"),
    ("Jóni á Bergi", "Jón á Bergi"),
    ("Jóni frá Selfoss", "Jón frá Selfoss"),
    ("Jóni Einarssyni Bergi", "Jón Einarssyni Bergi"),
    ("Torfa P. Einarssonar", "Torfi P. Einarsson"),
    ("Jón Hall. Einarsson", "Jón Hall. Einarsson"),
  )

  expect standard_name(written).0 == label
}

test "every name that the page knows is read as itself, with a Danish surname too" {
  for (names, sex) in [(men, Sex.male), (women, Sex.female)] {
    for name in names.words() {
      expect standard_name(name) == (Text(name), sex)
      surname = if sex == :male { "Einarsson" } else { "Einarsen" }
      expect standard_name("{name} Einarsen") == ("{name} {surname}", sex)
    }
  }
}

test "no genitive of a known name is read as the other sex" {
  for name in women.words() {
    root = name.strip_suffix("ur") else name
    genitive = name.strip_suffix("a").map(it => it + "u") else (root.replace("ö", "a") + "ar")
    expect (genitive, standard_name(genitive).1) != (genitive, Sex.male)
  }

  for name in men.words() {
    root = name.strip_suffix("ur") else name
    genitive = name.strip_suffix("i").map(it => it + "a") else (root + "s")
    expect standard_name(genitive).1 != Sex.female or genitive == "Helga"

    // This is the genitive of the woman's name that's made from his, as Jóna is from Jón.
    expect (name, standard_name("{root}u").1) != (name, Sex.male)
  }
}

test is_declined {
  "Jóns", "Jón"                        => true
  "Bjarnar Pálssonar", "Björn Pálsson" => true
  "Helga", "Helgi"                     => true
  "Helga", "Helga"                     => false
  "Jon Einarsen", "Jón Einarsson"      => false
  "Sigurð", "Sigurður"                 => true
  "Sigurds", "Sigurður"                => true
  "Sigurd Jonsen", "Sigurður Jonsson"  => false
  "", "Jón"                            => false
  "Oddi", "Oddi"                       => false
  "Jón", "Jónas"                       => false
  "Kols", "Kolur"                      => false
}

test "no name that the page knows is declined as it stands" {
  for name in men.words().list() + women.words().list() {
    expect not is_declined(name, standard_name(name).0)
  }
}
