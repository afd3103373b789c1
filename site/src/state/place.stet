// Where the historian is on the page. Undo can take away what an id here points to, so each is
// looked up afresh.
import ../rules/records { Id }
import ./desk

var chosen_extract: Id? = none

pub live extracts = desk.records.extracts.sorted_by(it => it.order())
pub live extract = @extracts.get(@extracts.find_where(it => it.id == @chosen_extract) else 0)

pub fn open_extract(id: Id) { @chosen_extract = id }
