import icons { Icon }
import ../matching/comparison { Comparison }
import ../state/desk

// What speaks for a merger, and what against.
pub view Evidence(comparison: Comparison) {
  <ul class="evidence">
    for at, clue in comparison.clues key at {
      <li class="clue">
        <Icon name={icons.plus} aria-label="For"/>{clue.ground(desk.profiles).text}
      </li>
    }
    for at, doubt in comparison.doubts key at {
      <li class="doubt">
        <Icon name={icons.minus} aria-label="Against"/>{doubt.text(desk.profiles)}
      </li>
    }
  </ul>
}
