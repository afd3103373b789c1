// Whether a word may be a patronymic after this given name, is surely one, and is one by itself.
fn answers(given: Str, word: Str) -> (Bool, Bool, Bool) {
  (may_be_patronymic(word, given), is_sure_patronymic(word, given), is_unshortened_patronymic(word))
}

test answers {
  "Jón", "Kolssyni"   => (true, true, true)
  "Jón", "Einarss"    => (true, true, false)
  "Jón", "KOLSSON"    => (true, true, false)
  "Jón", "Parson"     => (true, true, false)
  "Jón", "Kolss"      => (true, false, false)
  "Jón", "Selfoss"    => (true, false, false)
  "Jón", "Thorsen"    => (true, true, true)
  "Guðrún", "Thorsen" => (false, false, true)
  "Jón", "Vídalín"    => (false, false, false)
}

expect is_sure_patronymic("Kolss.", "Jón")

test ends_in_patronymic {
  "Einarsson"            => false
  "Jón Kolss"            => true
  "Jón frá Selfoss"      => false
  "Jón yngri Einarss"    => true
  "Jón Einarsson á Hóli" => false
}
