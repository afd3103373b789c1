import ./spotting { spot_kin_phrases }

test "the age is the first number, unless it's too great or isn't in years" {
  ages: List<(Text, Int)> = [
    (", húsbóndi, 35 ára", 35),
    (" eldri, the farmer's hand from over the heath, 14, 2 cows", 14),
    (", 0", 0),
    (", 120", 120),
    (", 31árs", 31),
    (", 3ja ára", 3),
    (", 1 árs og 3 mánaða", 1),
    (", 30, day laborer", 30),
    (" 30 man servant", 30),
  ]
  for (rest, age) in ages { expect first_age(rest) == age }

  for rest in ["", ", farmer", ", 121", ", born 1801, 34", ", 99999999999999999999999"] {
    expect first_age(rest) is none
  }

  for young in [
    "3 vikna", "9 mánaða", "8 DAGA", "1 mánaðar", "3 mán.", "2ja vikna", "2½ mánaða", "3vikna",
  ] {
    expect first_age(", {young}, 4") is none
  }

  for young in ["3 weeks old", "1 month", "a 10-day-old", "2 1/2 months"] {
    expect first_age(", {young}") is none
  }
}

fn whose_in(words: Str) -> Whose? {
  line = "Ari, {words}, 5"
  whose(line, spot_kin_phrases(line)[0])
}

test "a few wordings say whose relative someone is" {
  for words in ["sonur bónda", "dóttir Húsbónda", "kona: bónda", "hans sonur bónda"] {
    expect whose_in(words) == Whose.head
  }

  for words in ["his son", "sonur hans", "hans kvinna", "KONA HANS", "his foster son"] {
    expect whose_in(words) == Whose.nearest(:male)
  }

  for words in ["her son", "sonur hennar", "Hennar dóttir"] {
    expect whose_in(words) == Whose.nearest(:female)
  }

  for words in ["their son", "þeirra barn", "sonur þeirra", "barn hjóna", "þeirra hjóna barn"] {
    expect whose_in(words) == Whose.couple
  }
}

test "any other wording, or a second kin word, doesn't" {
  others = ["son", "son of Jón", "sonur Jóns", "sonur, bónda", "bónda sonur", "his mother's maid"]
  for words in others[..] + ["sonur konu hans", "his wife, a widow", "dóttir bónda og konu hans"] {
    expect whose_in(words) is none
  }
}

test "any line can be read" (line: Text) {
  _ = first_age(line)
  for phrase in spot_kin_phrases("{line} son {line}") { _ = whose("{line} son {line}", phrase) }
}
