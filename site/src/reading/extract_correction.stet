// Decides what comes of a correction to an extract.
import ../rules/archive { Archive }
import ../rules/clash { Clash }
import ../rules/correcting { is_correction, is_justified, is_settled, settle_ties }
import ../rules/kinship { is_possible }
import ../rules/records { Extract, Records }
import ./rewording { LostMark, reword }
import ./unsure_marks { UnsureMarks, find_unsure_marks, shows_each_change }

// `agreed` is where the historian has been shown that the unsure marks would go.
pub fn correct_extract(archive: Archive, corrected: Extract, agreed: UnsureMarks? = none) -> Records
    fails LostMark | Clash | UnsureMarks {
  spec was = archive.records
  claim if succeeds {
    is_correction(was, result) and is_possible(result.ties, archive.people)
  }

  claim if fails Clash(clash) { is_justified(clash, was, archive.people) }

  // The text and its marks are as `reword` leaves them.
  claim if succeeds { is_settled(was, reword(was, corrected), result) }

  // Unsure marks are only saved just as they were agreed to.
  claim if succeeds and find_unsure_marks(was, result, corrected.id) is some(marks) {
    agreed == marks
  }

  // A correction of just the source or the year is never refused, and changes no mention or tie.
  spec place = was.extracts.find_where(it => it.id == corrected.id)
  spec is_same_text = place is some(own) and was.extracts[own].text == corrected.text
  claim if is_same_text {
    succeeds and result.mentions == was.mentions and result.ties == was.ties
  }

  // In any other, the words under a person's mark change only if that very change was agreed to.
  claim if succeeds and place is some(own) and not is_same_text {
    result.extracts[own] == corrected and shows_each_change(agreed, was, result, own)
  }

  next = settle_ties(archive.records, reword(archive.records, corrected), archive.people)
  if find_unsure_marks(archive.records, next, corrected.id) is some(marks) and agreed != marks {
    fail marks
  }

  next
}
