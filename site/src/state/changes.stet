// Makes changes to the archive, and tells the historian about any that's refused.
import widgets/toasts
import ../rules/archive { Archive, Refusal }
import ./desk

// Returns false if the change was refused.
pub fn attempt(make_change: fn(edit Archive) fails Refusal) -> ignorable Bool {
  desk.change(make_change) catch refusal {
    toasts.show(explain(refusal), kind: :warning)
    return false
  }

  true
}

table explain(refusal: Refusal) -> Str {
  :impossible(_)  => "The family ties don't allow that."
  :name_alone     => "A shared name isn't enough to merge two people."
  :already_one    => "Those are one and the same person."
  :already_marked => "That's already marked."
  :missing        => "That's no longer in the records."
}
