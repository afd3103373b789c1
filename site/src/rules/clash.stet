// Why the ties refuse a change that's made in several steps: a correction, or a household's table.
import ./kinship { Conflict, is_shown }
import ./people { People }
import ./records { Records, Tie }

// The two reasons for which a tie is refused.
pub type Fault = impossible(Conflict) | already_marked(Tie, Tie)

// `refused` has the records that weren't saved, which is where the fault's passages are.
pub data Clash { fault: Fault, refused: Records }

// The ties are really there. They break a rule, or say one thing twice, or name two mentions as the
// mother of a third.
pub spec fn is_real(fault: Fault, ties: [Tie], people: People) -> Bool {
  match fault {
    :impossible(conflict) => is_shown(conflict, ties, people)
    :already_marked(one, other) => ties.has(one)
      and ties.has(other)
      and one != other
      and (one.subject, one.role) == (other.subject, other.role)
      and (one.relative == other.relative or one.role == :mother)
  }
}
