// Guesses whom a pronoun or a kin phrase is about, as a start for the historian to correct.
import ../rules/records { Ground, Id, Mention, Sex, Span, Tie }
import ./declining { is_declined }
import ./kin { Kin, is_in_between, kin_of_phrase, kin_stated, kin_words_in, pronoun_sex, role_of }
import ./words { are_adjacent, find_words, is_of, is_straight_after, words_at }

// The likeliest person for a pronoun at `span`, among an extract's mentions in reading order.
// That's the last one on its line. Failing that it's the first of all, since each line of a census
// refers to the head of the household.
pub fn antecedent(text: Str, mentions: [Mention], span: Span, sex: Sex) -> Id? {
  earlier = mentions.filter(mention => {
    mention.form != :pronoun
      and mention.span.end <= span.start
      and (sex == :unknown or mention.sex == sex)
  })

  last = try earlier.last()
  if text[last.span.end..span.start].has('\n') { earlier[0].id } else { last.id }
}

// The ground for reading a pronoun or a description as someone else in its extract.
pub fn reference(words: Str) -> Ground {
  Ground { basis: :wording, text: "The wording shows whom “{words}” stands for." }
}

// "`holder` is the `kin` of `owner`". What's none is left for the historian to choose.
pub data Link { holder: Id?, kin: Kin?, owner: Id? }

// The tie that a link states, once it has a relation and two different people. It has no id yet.
pub fn Link.tie(self, owner_sex: Sex, phrase: Span) -> Tie? {
  (holder, owner) = (try @holder, try @owner)
  (role, is_owners) = try role_of(try @kin, owner_sex)
  if holder == owner { return none }
  (relative, subject) = if is_owners { (owner, holder) } else { (holder, owner) }
  Tie { id: 0, relative, role, subject, phrase }
}

// `taken` has those who are already linked by this phrase, so that "their son" moves on from the
// father to the mother.
pub fn guess_link(text: Str, mentions: [Mention], phrase: Span, taken: [Id]) -> Link {
  // Words that the page doesn't know never give a tie, whoever they're said to join.
  claim if kin_of_phrase(words_at(text, phrase)) is none {
    every holder: Id, owner: Id, sex: Sex {
      Link { ..result, holder, owner }.tie(sex, phrase) is none
    }
  }

  // With no pronoun, "of" is left open unless the words say that it's the person straight after.
  claim if pronoun_in(words_at(text, phrase)) is none and result.owner is some(owner) {
    any it in mentions {
      it.id == owner
        and it.form != :pronoun
        and is_straight_after(text, phrase, it.span)
        and (ends_in_of(words_at(text, phrase)) or is_declined(words_at(text, it.span), it.label))
    }
  }

  written = words_at(text, phrase)
  kin = kin_stated(text, phrase)
  inside = mentions.filter(mention => phrase.covers(mention.span))
  before =
    mentions.last_where(mention => mention.span.end <= phrase.start and mention.form != :pronoun)
  after =
    mentions.first_where(mention => mention.span.start >= phrase.end and mention.form != :pronoun)

  next = if after is some(it) and is_straight_after(text, phrase, it.span) { after } else { none }
  own = inside.first_where(mention => mention.form != :pronoun)

  // Someone in between is often not marked, and then the nearest person is the wrong one.
  is_between = is_in_between(text, phrase)
  if kin_words_in(text, phrase).size > 1 or (is_between and own is none and next is none) {
    return Link { holder: none, kin, owner: none }
  }

  sex = pronoun_in(written) else {
    if next is some(it)
        and (ends_in_of(written) or is_declined(words_at(text, it.span), it.label)) {
      return Link { holder: before?.id, kin, owner: it.id }
    }

    return Link { holder: next?.id else before?.id, kin, owner: none }
  }

  holder = if own is some(it) {
    it.id
  } else if is_between {
    next?.id
  } else if after is some(it) and (before is none or are_adjacent(text, phrase, it.span)) {
    it.id
  } else {
    before?.id
  }

  if inside.first_where(mention => mention.form == :pronoun) is some(pronoun) {
    return Link { holder, kin, owner: pronoun.id }
  }

  others = mentions.filter(mention => mention.id != holder and not taken.has(mention.id))
  Link { holder, kin, owner: antecedent(text, others, phrase, sex) }
}

fn ends_in_of(written: Str) -> Bool {
  find_words(written).last() is some(word) and is_of(words_at(written, word))
}

// The sex that a phrase's first pronoun implies.
fn pronoun_in(written: Str) -> Sex? {
  find_words(written).filter_map(word => pronoun_sex(words_at(written, word))).first()
}
