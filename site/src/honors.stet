// The best that a player has done on each puzzle.
import json { Json }
import ./books { Number, proposition_count }
import ./place { Place }
import ./verdict { Verdict }

pub type Honor is Json = proved | extra_credit
pub data Honors is Json { by_key: Map<Text, Honor> = Map() }

pub fn Honors.of(self, place: Place) -> Honor? { @by_key.get(place.key()) }

pub fn Honors.record(edit self, key: Str, verdict: Verdict) {
  // Extra credit takes a tight selection, and a later try never takes an honor away.
  claim (@by_key.get(key) == :extra_credit)
    == (verdict is :tight(_) or (old @by_key).get(key) == :extra_credit)
  claim @by_key.has(key) == (verdict.is_win() or (old @by_key).has(key))
  claim every other: Text {
    other == key or @by_key.get(other) == (old @by_key).get(other)
  }

  match verdict {
    :rejected(_) => {}
    :loose(_) => if not @by_key.has(key) { @by_key[key] = :proved }
    :tight(_) => @by_key[key] = :extra_credit
  }
}

// The proposition to open for someone who hasn't asked for one.
pub fn Honors.first_unproved(self) -> Number {
  for number in 1..=proposition_count {
    if @of(:proposition(number)) is none { return number }
  }

  1
}
