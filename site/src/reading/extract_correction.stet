// Decides what comes of a correction to an extract.
import ../rules/archive { Archive }
import ../rules/correcting { Clash, is_correction, is_justified, is_settled, settle_ties }
import ../rules/kinship { is_possible }
import ../rules/records { Extract, Records }
import ./rewording { LostMark, reword }

pub fn correct_extract(archive: Archive, corrected: Extract) -> Records fails LostMark | Clash {
  spec was = archive.records
  claim if succeeds {
    is_correction(was, result) and is_possible(result.ties, archive.people)
  }

  claim if fails Clash(clash) { is_justified(clash, was, archive.people) }

  // The text and its marks are as `reword` leaves them.
  claim if succeeds { is_settled(was, reword(was, corrected), result) }

  // A correction of just the source or the year is never refused, and changes no tie.
  spec is_same_text = was.extracts.find_where(it => it.id == corrected.id) is some(own)
    and was.extracts[own].text == corrected.text
  claim if is_same_text { succeeds and result.ties == was.ties }

  settle_ties(archive.records, reword(archive.records, corrected), archive.people)
}
