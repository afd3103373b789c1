// The button that merges all of the strong matches.
import icons { Icon }
import widgets/toasts
import ../matching/strong_matches { strong_matches }
import ../state/desk

pub view MergeStrong() {
  live count = strong_matches(desk.survey).size

  fn merge_all() {
    earlier = desk.records.mergers.size
    if desk.merge_strong() is none { return }
    toasts.show("Made {(desk.records.mergers.size - earlier).with_noun("merger")}.", kind: :success)
  }

  if @count > 0 {
    // The first half of a double click can make new strong matches, which she hasn't read yet.
    <button class="primary" on.click={if event.click_count < 2 { merge_all() }}>
      <Icon name={icons.merge}/>"Merge {@count.with_noun("strong match", "strong matches")}"
    </button>
  }
}
