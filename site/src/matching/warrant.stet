// Turns what the historian has said into the grounds for a merger. No handler makes up its own.
import ../reading/linking { reference }
import ../rules/records { Ground }
import ./clues { is_unknown }
import ./comparison { compare }
import ./profile { Profile, Profiles }

pub type Warrant =
  // She has compared the two, and may have given a reason.
  | compared(reason: Text)
  // She reads these words of the second, a pronoun or a description, as standing for the first.
  | stands_for(words: Text)

// There are none if the warrant isn't enough, and then the archive refuses the merger.
pub fn Warrant.grounds(self, one: Profile, other: Profile, profiles: Profiles) -> List<Ground> {
  // If only a name is known of either, two named people are merged on her own reason or not at all.
  claim if is_named(one) and is_named(other) and (is_unknown(one) or is_unknown(other)) {
    every ground in result {
      self is :compared(reason) and ground.basis == :judgment and ground.text == reason.trim()
    }
  }

  // The wording can always show whom someone without a name stands for.
  claim if self is :stands_for(_) { result.is_empty() == is_named(other) }

  match self {
    :compared(reason) => compare(one, other, profiles).grounds(reason, profiles)
    :stands_for(words) => if other.names.is_empty() { [reference(words)] } else { [] }
  }
}

spec fn is_named(person: Profile) -> Bool { person.names.size > 0 }
