// The button that merges all of the strong matches, and the pairs that it had to leave.
import icons { Icon }
import widgets/toasts
import ../matching/comparison { Comparison }
import ../matching/strong_matches { still_left, strong_matches }
import ../rules/people { TwoMentions, TwoPeople }
import ../rules/records { Merger }
import ../state/desk
import ../state/place
import ./parts { VerdictBadge }

// What a press left is shown only while its last merger stands, so Undo takes that back too.
data Press { last_merger: Merger, left: List<TwoMentions> }

pub view MergeStrong(with_rivals: Set<TwoPeople>) {
  var presses: List<Press> = []

  live count = strong_matches(desk.survey, with_rivals).size
  live left = still_left(
    @presses.filter(it => desk.records.mergers.has(it.last_merger)).flat_map(it => it.left),
    desk.archive,
    desk.profiles,
  )

  fn merge_all() {
    earlier = desk.records.mergers.size
    passed_over = desk.merge_strong() else return
    made = desk.records.mergers[earlier..]
    toasts.show("Made {made.size.with_noun("merger")}.", kind: :success)
    if made.last() is some(last_merger) { @presses.push(Press { last_merger, left: passed_over }) }
  }

  if @count > 0 {
    // The first half of a double click can make new strong matches, which she hasn't read yet.
    <button class="primary" on.click={if event.click_count < 2 { merge_all() }}>
      <Icon name={icons.merge}/>"Merge {@count.with_noun("strong match", "strong matches")}"
    </button>
  }
  if not @left.is_empty() {
    <div class="left part">
      <p class="alert warning" role="alert">
        "These were left unmerged, since the other mergers now speak against them."
      </p>
      <ul class="statements">
        for pair in @left key (pair.one, pair.other) { <LeftPair pair={pair}/> }
      </ul>
    </div>
  }
}

view LeftPair(pair: Comparison) {
  one = desk.profiles.get(pair.one) else return
  other = desk.profiles.get(pair.other) else return
  names = "{one.title()} and {other.title()}"

  <li>
    <span>"{names} " <VerdictBadge verdict={pair.verdict}/></span>
    <button
      class="ghost small"
      aria-label="See why {names} were left"
      on.click={place.compare(one.main.id, other.main.id)}
    >
      "See why"
    </button>
  </li>
}
