// Shows a sentence, with its clue picked out.
import ./narrate { Sentence }

pub view Words(sentence: Sentence) {
  {sentence.opening}
  if sentence.clue is some(clue) { <span class="quoted">{clue.label()}</span> }
  {sentence.closing}
}
