// Given names that are common in Icelandic records before 1900. They only help the page to guess.

pub const men = """
  Andrés Ari Arngrímur Árni Ásgeir Ásgrímur Ásmundur Benedikt Bergur Bjarni Björn Brandur Brynjólfur
  Böðvar Daníel Davíð Eggert Egill Einar Eiríkur Erlendur Eyjólfur Finnur Friðrik Gísli Grímur
  Guðbrandur Guðjón Guðlaugur Guðmundur Guðni Gunnar Gunnlaugur Halldór Hallgrímur Hallur Hannes
  Helgi Hjálmar Hjörtur Illugi Ingimundur Ívar Jakob Jóhann Jóhannes Jón Jónas Ketill Kristján
  Loftur Magnús Markús Nikulás Oddur Ólafur Páll Pétur Runólfur Sigfús Sigmundur Sigurður Símon
  Skúli Snorri Stefán Sturla Sveinn Sæmundur Teitur Tómas Torfi Vigfús Þórarinn Þórður Þorgeir Þórir
  Þorkell Þorlákur Þorleifur Þorsteinn Þorvaldur Ögmundur
  """

pub const women = """
  Anna Arndís Ásdís Ásta Ástríður Björg Elín Elísabet Gróa Guðbjörg Guðfinna Guðlaug Guðný Guðríður
  Guðrún Halla Halldóra Hallfríður Helga Herdís Hildur Hólmfríður Ingibjörg Ingunn Ingveldur Jóhanna
  Jórunn Katrín Kristín Margrét María Oddný Ólöf Ragnheiður Ragnhildur Rannveig Rósa Salvör Sesselja
  Signý Sigríður Sigurbjörg Sigurlaug Solveig Steinunn Una Valgerður Vigdís Vilborg Þóra Þorbjörg
  Þórdís Þorgerður Þórunn Þuríður
  """
