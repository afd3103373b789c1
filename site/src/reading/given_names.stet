// Given names that are common in Icelandic records before 1900, in all their cases. They only help
// the page to guess.
import ../rules/records { Sex }
import ./spellings { spelling_key }
import ./words { lowered }

pub const men = """
  Andrés Ari Arngrímur Árni Ásgeir Ásgrímur Ásmundur Benedikt Bergur Bjarni Björn Brandur Brynjólfur
  Böðvar Daníel Davíð Eggert Egill Einar Eiríkur Erlendur Eyjólfur Finnur Friðrik Gísli Grímur
  Guðbrandur Guðjón Guðlaugur Guðmundur Guðni Gunnar Gunnlaugur Halldór Hallgrímur Hallur Hannes
  Helgi Hjálmar Hjörtur Illugi Ingimundur Ívar Jakob Jóhann Jóhannes Jón Jónas Ketill Kristján
  Loftur Magnús Markús Nikulás Oddur Ólafur Páll Pétur Runólfur Sigfús Sigmundur Sigurður Símon
  Skúli Snorri Stefán Sturla Sveinn Sæmundur Teitur Tómas Torfi Vigfús Þórarinn Þórður Þorgeir Þórir
  Þorkell Þorlákur Þorleifur Þorsteinn Þorvaldur Ögmundur
  """

pub const women = """
  Anna Arndís Ásdís Ásta Ástríður Björg Elín Elísabet Gróa Guðbjörg Guðfinna Guðlaug Guðný Guðríður
  Guðrún Halla Halldóra Hallfríður Helga Herdís Hildur Hólmfríður Ingibjörg Ingunn Ingveldur Jóhanna
  Jórunn Katrín Kristín Margrét María Oddný Ólöf Ragnheiður Ragnhildur Rannveig Rósa Salvör Sesselja
  Signý Sigríður Sigurbjörg Sigurlaug Solveig Steinunn Una Valgerður Vigdís Vilborg Þóra Þorbjörg
  Þórdís Þorgerður Þórunn Þuríður
  """

pub data KnownName { name: Text, sex: Sex }

// Every form of every name that we know, with the nominatives first.
pub const known_forms: Map<Text, List<KnownName>> = index_forms()

fn index_forms() -> Map<Text, List<KnownName>> {
  all = men.words().list().map(name => KnownName { name, sex: :male })
    + women.words().list().map(name => KnownName { name, sex: :female })
  var index = Map<Text, List<KnownName>>()
  for known in all {
    index.get_or_insert(spelling_key(known.name), []).push(known)
  }

  // Ólafar is a case of Ólöf before it's one of Ólafur, and Halldóru is never one of Halldór.
  forms = all
    .flat_map(known => other_cases(known.name).map(form => (form, known)))
    .sorted_by(((form, known)) => not (known.sex == :female and form.ends_with("ar")))
  for (form, known) in forms {
    if known.sex == :male and form == known.name + "u" { continue }
    edit found = index.get_or_insert(spelling_key(form), [])
    if not found.has(known) { found.push(known) }
  }

  index
}

// The forms that a given name may take. Some aren't Icelandic, and some are another name's.
pub fn other_cases(given: Str) -> List<Text> {
  if given.strip_suffix("i") is some(root) { return [root + "a"] }
  if given.strip_suffix("a") is some(root) {
    return [root + "u", root.replace("a", "ö").replace("A", "Ö") + "u"]
  }

  root = given.strip_suffix("ur") else given.strip_suffix("r") else given
  var forms: List<Text> = [given + "s", given + "ar", given + "i", given + "u", root + "ri"]
  for ending in ["s", "ar", "i", ""] { forms.push(root + ending) }
  forms.push(root.replace("ö", "a") + "ar")
  forms
}

pub fn is_given_name(word: Str) -> Bool { known_forms.has(spelling_key(word)) }

// The name of this sex that a word is a form of.
pub fn known_as(given: Str, sex: Sex) -> KnownName? {
  (try known_forms.get(spelling_key(given))).first_where(known => known.sex == sex)
}

// The sex that a given name implies by itself.
pub fn sex_of_given(given: Str) -> Sex {
  small = lowered(given)

  // Only the ending tells Guðný from Guðni, and their spellings have one key.
  if small.ends_with("ný") or (small.ends_with("ny") and is_given_name(given)) { return :female }
  if known_forms.get(spelling_key(given)) is some(found) { found[0].sex } else { :unknown }
}
