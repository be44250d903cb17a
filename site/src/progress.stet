// The player's honors, which are kept in the browser.
import storage
import ./honors { Honors }
import ./place { Place }
import ./verdict { Verdict }

live saved = storage.slot("honors", Honors {})
pub live honors = @saved.value

pub fn record(place: Place, verdict: Verdict) {
  key = place.key()
  @saved.change(it => it.record(key, verdict))
}
