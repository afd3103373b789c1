test "old and Danish spellings are the same name" {
  expect read_name("Gudrun Einarsdatter") == read_name("Guðrún Einarsd.")
  expect read_name("Jon Einarsen") == read_name("Jón Einarsson")
  expect read_name("Christin") == read_name("Kristín")
  expect read_name("Thorsteinn") == read_name("Þorsteinn")
  expect read_name("Jón Einarsson") != read_name("Jón Eiríksson")
  expect read_name("Jón").given != read_name("Jónas").given
}

test "a surname names its parent" {
  pairs = [
    ("Jónsson", "Jón"), ("Einarsdóttir", "Einar"), ("Bjarnadóttir", "Bjarni"), ("Pálsson", "Páll"),
    ("Ólafsdóttir", "Ólafur"), ("Sigurðarson", "Sigurður"), ("Sigurðsson", "Sigurður"),
    ("Magnússon", "Magnús"), ("Pétursson", "Pétur"), ("Hjartarson", "Hjörtur"),
    ("Þórisson", "Þórir"), ("Sveinsson", "Sveinn"), ("Sturluson", "Sturla"),
    ("Guðrúnarson", "Guðrún"), ("Önnudóttir", "Anna"), ("Ingibjargarson", "Ingibjörg"),
  ]
  for (surname, parent) in pairs {
    expect read_name("Ari {surname}").is_made_from(parent_stems(parent))
  }

  expect not read_name("Ari Bjarnason").is_made_from(parent_stems("Björn"))
  expect not read_name("Ari Jónsson").is_made_from(parent_stems("Jónas"))
}

test "a family name names no parent" {
  expect read_name("Jón Vídalín") == Name { given: "jon", surname: "vidalin", parent: none }
}

expect standard_name("Jóni Einarssyni") == ("Jón Einarsson", Sex.male)
expect standard_name("Guðrúnar Ólafsdóttur") == ("Guðrún Ólafsdóttir", Sex.female)
expect standard_name("Sigríði Bjarnad.") == ("Sigríður Bjarnadóttir", Sex.female)
expect standard_name("Helga") == ("Helga", Sex.female)
expect standard_name("Helga Jónssyni") == ("Helgi Jónsson", Sex.male)
expect standard_name("Zophonías") == ("Zophonías", Sex.unknown)

test is_declined {
  "Jóns", "Jón"                        => true
  "Bjarnar Pálssonar", "Björn Pálsson" => true
  "Helga", "Helgi"                     => true
  "Helga", "Helga"                     => false
  "Jon Einarsen", "Jón Einarsson"      => false
  "Sigurð", "Sigurður"                 => true
  "Sigurds", "Sigurður"                => true
  "Sigurd Jonsen", "Sigurður Jonsson"  => false
  "", "Jón"                            => false
  "Oddi", "Oddi"                       => false
  "Jón", "Jónas"                       => false
  "Kols", "Kolur"                      => false
}

test "no name that the page knows is declined as it stands" {
  for name in men.words().list() + women.words().list() {
    expect not is_declined(name, standard_name(name).0)
  }
}

test "any text can be read as a name" (written: Text) {
  _ = read_name(standard_name(written).0).is_made_from(parent_stems(written))
}
