// An extract's text, with its marks.
import ../reading/layout { Piece }
import ../reading/words { words_at }
import ../state/desk
import ./parts { hue_of, profile_of }

pub view Sheet(text: Str, pieces: [Piece]) {
  <div class="text" role="group" aria-label="The extract's text">
    for piece in pieces key piece.span.start {
      person = if piece.content is :mention(id) { profile_of(id) } else { none }
      <span
        class.word={piece.content != :gap}
        class.mention={person is not none}
        class.unresolved={person is some(it) and desk.survey.is_unresolved(it)}
        class.phrase={piece.phrase is not none}
        class.spot={piece.spot is not none}
        style.--hue={hue_of(person?.id else 0)}
        title={person?.title()}
      >
        {words_at(text, piece.span)}
      </span>
    }
  </div>
}
