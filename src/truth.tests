// Checks all that an answer says against the model.
import ./model
import ./solver { Answer }

pub fn check_answer(drawing: Str, answer: Answer) {
  shortest = model.shortest_length(drawing)
  match answer {
    :gathered(tilts, end, standing) => {
      letters = tilts.map(tilt => tilt.letter).join("")
      expect model.played(drawing, letters) == [model.place_of(drawing, end)]
      match standing {
        :shortest => expect shortest == tilts.size
        :unconfirmed(ruled_out) => expect shortest is some(length) and ruled_out < length
      }
    }
    :pair_apart(a, b, placements) => {
      first = model.place_of(drawing, a)
      second = model.place_of(drawing, b)
      expect model.first_pair_apart(drawing) == (first, second)
      expect model.count_placements(drawing, first, second) == placements
    }
    :no_sequence => expect shortest is none and model.first_pair_apart(drawing) is none
    :undecided(ruled_out) => {
      expect model.first_pair_apart(drawing) is none
      if shortest is some(length) { expect ruled_out < length }
    }
  }
}
