test "two parts of a farm are one just when their numbers are" {
  var parts: List<(Int, Text)> = [(0, "Nes")]
  for at, numeral in ["I", "II", "III", "IV", "V", "VI", "VII", "VIII", "IX", "X"] {
    for written in [
      "Nes {at + 1}",
      "Nes{at + 1}",
      "Nes {numeral}",
      "Ness {numeral.lower_ascii()}.",
    ] {
      parts.push((at + 1, written))
    }
  }

  for (first, one) in parts {
    for (second, other) in parts {
      expect (one, other, place_key(one) == place_key(other)) == (one, other, first == second)
    }
  }
}

expect place_key("Nes i Selvogi") == place_key("Nes í Selvogi")
expect place_key("Nes II í Selvogi") == place_key("Nes 2 í Selvogi")
expect place_key("Syðri-Hóll") == place_key("Sydriholl")
