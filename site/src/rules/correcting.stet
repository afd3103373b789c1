// What a correction does to the family ties.
import ./records { Records, Sex }

// Each tie joins the same two mentions as before. A father who has been made a woman is a mother, a
// mother who has been made a man is a father, and every other role is as it was.
pub spec fn ties_follow_sexes(was: Records, now: Records) -> Bool {
  now.ties.size == was.ties.size and every at in 0..was.ties.size {
    (before, after) = (was.ties[at], now.ties[at])
    (old_sex, new_sex) = (was.mention(before.relative)?.sex, now.mention(before.relative)?.sex)
    (after.id, after.relative, after.subject) == (before.id, before.relative, before.subject)
      and after.role
        == if before.role == :father and old_sex != new_sex and new_sex == Sex.female {
          :mother
        } else if before.role == :mother and old_sex != new_sex and new_sex == Sex.male {
          :father
        } else {
          before.role
        }
  }
}
