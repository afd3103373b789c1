// What a correction does to the family ties.
import ./clash { Clash, Fault, is_real }
import ./kinship { find_conflict, is_possible, parting_makes_no_loop }
import ./people { People }
import ./records { Records, Role, Sex, Tie }

// All that a correction has to keep, whichever way it's made.
pub spec fn is_correction(was: Records, now: Records) -> Bool {
  now == Records { ..was, extracts: now.extracts, mentions: now.mentions, ties: now.ties }
    and ties_follow_sexes(was, now)
}

// The correction really would have had this fault.
pub spec fn is_justified(clash: Clash, was: Records, people: People) -> Bool {
  is_correction(was, clash.refused) and is_real(clash.fault, clash.refused.ties, people)
}

// Each tie joins the same two mentions as before. A father who has been made a woman is a mother, a
// mother who has been made a man is a father, and every other role is as it was.
spec fn ties_follow_sexes(was: Records, now: Records) -> Bool {
  now.ties.size == was.ties.size and every at in 0..was.ties.size {
    (before, after) = (was.ties[at], now.ties[at])
    (old_sex, new_sex) = (was.mention(before.relative)?.sex, now.mention(before.relative)?.sex)
    (after.id, after.relative, after.subject) == (before.id, before.relative, before.subject)
      and after.role
        == if before.role == :father and old_sex != new_sex and new_sex == Sex.female {
          :mother
        } else if before.role == :mother and old_sex != new_sex and new_sex == Sex.male {
          :father
        } else {
          before.role
        }
  }
}

// It's the draft, but for the roles that follow the sexes.
pub spec fn is_settled(was: Records, draft: Records, now: Records) -> Bool {
  now == Records { ..draft, ties: now.ties }
    and ties_follow_sexes(was, now)
    and every at in 0..now.ties.size { now.ties[at].phrase == draft.ties[at].phrase }
}

// Finishes a correction of `was`. `draft` has its new mentions, and the ties in their old roles.
pub fn settle_ties(was: Records, draft: Records, people: People) -> Records fails Clash {
  proved require draft.ties.size == was.ties.size and every at in 0..was.ties.size {
    draft.ties[at] == Tie { ..was.ties[at], phrase: draft.ties[at].phrase }
  }

  claim if succeeds {
    is_settled(was, draft, result)
      and is_possible(result.ties, people)
      and is_possible(result.ties, People())
  }

  claim if fails Clash(clash) {
    is_settled(was, draft, clash.refused) and is_real(clash.fault, clash.refused.ties, people)
  }

  claim if draft.mentions == was.mentions
      and is_possible(draft.ties, people)
      and is_possible(draft.ties, People()) {
    succeeds and result == draft
  }

  ties = draft.ties.map(tie => {
    (before, after) = (was.mention(tie.relative)?.sex, draft.mention(tie.relative)?.sex)
    if after is some(sex) and after != before {
      Tie { ..tie, role: role_as(tie.role, sex) }
    } else {
      tie
    }
  })

  corrected = Records { ..draft, ties }
  if find_fault(draft.ties, ties, people) is some(fault) {
    fail Clash { fault, refused: corrected }
  }

  corrected
}

table role_as(role: Role, sex: Sex) -> Role {
  :father | :female => :mother
  :mother | :male   => :father
  _       | _       => role
}

// Tests the ties that have changed as a new one is tested.
fn find_fault(before: [Tie], after: [Tie], people: People) -> Fault? {
  require before.size == after.size
  claim if result is some(fault) {
    is_real(fault, after, people)
  } else {
    is_possible(after, people) and is_possible(after, People())
  }

  claim if before == after and is_possible(after, people) and is_possible(after, People()) {
    result is none
  }

  if find_conflict(after, people) is some(conflict) { return :impossible(conflict) }
  if find_conflict(after, People()) is some(conflict) {
    proof parting_makes_no_loop(conflict, after, People(), people)
    :two_mothers(one, other) = conflict else panic("taking people apart can't make a loop")
    return :already_marked(one, other)
  }

  for at, tie in after {
    if tie.role == before[at].role { continue }
    twin = after.first_where(it => {
      it.id != tie.id
        and (it.relative, it.role, it.subject) == (tie.relative, tie.role, tie.subject)
    }) else continue

    return :already_marked(twin, tie)
  }

  none
}
