// The player's honors and work across all the puzzles, which are kept in the browser.
import json
import storage
import ./honors { Honors }
import ./place { Place }
import ./verdict { Verdict }
import ./work { Work }

// A session saves its work under this, followed by its place's key.
pub const work_prefix = "work/"

live saved = storage.slot("honors", Honors {})
pub live honors = @saved.value

pub fn record(place: Place, verdict: Verdict) {
  key = place.key()
  @saved.change(it => it.record(key, verdict))
}

// A tab that was frozen may have missed an honor that another one saved.
pub fn refresh_honors() { @saved.read_again() }

// Each puzzle's saved work, by its place's key. What can't be read counts as none, as in a session.
pub fn read_works() -> Map<Text, Work> {
  var works = Map<Text, Work>()
  for name in Storage.keys(:local) {
    key = name.strip_prefix(work_prefix) else continue
    text = Storage.get(:local, name) else continue
    if json.try_decode<Work>(text) is some(work) { works[key] = work }
  }

  works
}
