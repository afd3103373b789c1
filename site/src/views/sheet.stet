// An extract's text, with its marks. Words are selected by a click, a drag or the arrow keys.
import ../reading/layout { Piece, piece_after, piece_before }
import ../reading/words { hull, words_at }
import ../rules/records { Span }
import ../state/desk
import ../state/place
import ./parts { hue_of, profile_of }

pub view Sheet(text: Str, pieces: [Piece]) {
  var drag_start: Span? = none

  fn pick(piece: Piece, is_extending: Bool) {
    if is_extending and place.selection is some(span) {
      place.select(hull(span, piece.span))
    } else if place.selection == piece.target() {
      // A second click narrows a phrase to the one word.
      place.select(piece.span)
    } else {
      place.select(piece.target())
    }

    place.reveal_selection()
  }

  fn step(is_forward: Bool, is_extending: Bool) {
    from = place.selection else Span { start: 0, end: 0 }
    next =
      (if is_forward { piece_after(pieces, from) } else { piece_before(pieces, from) }) else return
    place.select(if is_extending and place.selection is not none { hull(from, next) } else { next })
    place.reveal_selection()
  }

  <div
    id="text"
    class="text"
    role="group"
    tabindex="0"
    aria-label="The extract's text. The arrow keys select a word, Shift adds more, and Enter goes on to mark them."
    on.pointerup={@drag_start = none}
    on.pointerleave={@drag_start = none}
    on.pointercancel={@drag_start = none}
    on.keydown={
      match event.key {
        "ArrowRight" => step(true, event.shift)
        "ArrowLeft" => step(false, event.shift)
        "Enter" => Window.focus("margin")
        else => return
      }
      event.prevent_default()
    }
  >
    for piece in pieces key piece.span.start {
      person = if piece.content is :mention(id) { profile_of(id) } else { none }
      is_word = piece.content != :gap
      <span
        role="presentation"
        id={if place.selection?.end == piece.span.end { "selected" }}
        class.word={is_word}
        class.mention={person is not none}
        class.unresolved={person is some(it) and desk.survey.is_unresolved(it)}
        class.phrase={piece.phrase is not none}
        class.spot={piece.spot is not none}
        class.selected={place.selection?.covers(piece.span) == true}
        style.--hue={hue_of(person?.id else 0)}
        title={person?.title()}
        on.click={if is_word { pick(piece, event.shift) }}
        on.pointerdown={if is_word and event.button == 0 { @drag_start = piece.span }}
        on.pointerenter={
          if is_word and @drag_start is some(start) { place.select(hull(start, piece.span)) }
        }
      >
        {words_at(text, piece.span)}
      </span>
    }
  </div>
}
