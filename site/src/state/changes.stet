// Makes the changes that can end in a Refusal, and tells the historian of it. A correction to an
// extract and the button for strong matches have other outcomes, so their views call the desk.
import widgets/dialog
import widgets/toasts
import ../matching/warrant { Warrant }
import ../reading/spotting { Reading }
import ../rules/archive { Archive, Refusal }
import ../rules/clash { Clash }
import ../rules/household { Household }
import ../rules/parting { Parting }
import ../rules/records { Id }
import ./desk

// Like the three below, it returns false if the change was refused or the tab was out of date.
pub fn attempt(make_change: fn(edit Archive) fails Refusal) -> ignorable Bool {
  desk.change(make_change) catch refusal { turn_down(refusal) }
}

pub fn merge(first: Id, second: Id, warrant: Warrant) -> ignorable Bool {
  desk.merge(first, second, warrant) catch refusal { turn_down(refusal) }
}

// A clash is left to the form, which has room for its passages.
pub fn relabel(mention: Id, reading: Reading) -> Bool fails Clash {
  desk.change(it => it.relabel(mention, reading.form, reading.label, reading.sex)) catch refusal {
    if refusal is :clash(clash) { fail clash }
    turn_down(refusal)
  }
}

// So is any refusal that has passages.
pub fn save_household(table: Household) -> Bool fails Refusal {
  desk.change(it => household.save_household(edit it, table)) catch refusal {
    if refusal is :clash(_) | :listed_separately(_) { fail refusal }
    turn_down(refusal)
  }
}

// Shows why a change wasn't saved, and returns false for its caller to pass on.
fn turn_down(refusal: Refusal) -> Bool {
  toasts.show(explain(refusal), kind: :warning)
  false
}

table explain(refusal: Refusal) -> Str {
  :impossible(_) or :clash(_) => "The family ties don't allow that."
  :listed_separately(_)       => "A household lists those as two people."
  :name_alone                 => "A shared name isn't enough to merge two people."
  :already_one                => "Those are one and the same person."
  :already_marked             => "That's already marked."
  :missing                    => "That's no longer in the records."
}

// Asks first if that would undo more than the historian can see from where she is.
pub action take_apart(parting: Parting) {
  skip if running

  before = copy desk.records
  (question, accept) = words_for(parting)
  warning = "{losses(parting)} {knock_on(parting)}"
  if not warning.is_blank()
      and not await dialog.confirm(
        question,
        detail: warning.trim(),
        accept: accept,
        is_destructive: true,
      ) {
    return
  }

  if desk.check_unchanged(before) { attempt(it => parting.apply(edit it)) }
}

table words_for(parting: Parting) -> (Str, Str) {
  :split(_)   => ("Split this person?", "Split")
  :unmerge(_) => ("Undo this merger?", "Unmerge")
  :detach(_)  => ("Take this mention out?", "Take it out")
  :unmark(_)  => ("Unmark this mention?", "Unmark it")
  :discard(_) => ("Delete this extract?", "Delete")
}

fn losses(parting: Parting) -> Text {
  records = desk.records
  match parting {
    :split(_) => "Each mention becomes a person of its own, and keeps what its record says."
    :unmerge(_) => ""
    :detach(id) => if records.mergers.count(it => it.touches(id)) > 1 {
      "Any mentions that are joined only through this one come apart too."
    } else {
      ""
    }
    :unmark(id) => {
      is_used = records.facts.any(it => it.mention == id)
        or records.ties.any(it => it.subject == id or it.relative == id)
        or records.mergers.any(it => it.touches(id))
      if is_used { "Its statements, family ties and mergers go with it." } else { "" }
    }
    :discard(_) => "Its mentions go with it, and so do their statements, family ties and mergers."
  }
}

fn knock_on(parting: Parting) -> Text {
  names = parting.also_parts(desk.archive).map(id => desk.profiles[id].title())
  if names.is_empty() { return "" }
  "This also undoes a merger of {names.join(" and of ")}, who would otherwise have two birth mothers."
}
