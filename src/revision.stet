// All that one run does to a book: the correction, if there is one, and then the replay.
import ./book { Book }
import ./correction { Corrected, Correction }
import ./replay { Replay }

pub data Revision { corrected: Corrected?, replayed: Replay }

pub fn Revision.new(original: Book, correction: Correction?) -> Revision {
  var scorebook = original
  corrected = if correction is some(given) { some(given.apply(edit scorebook)) } else { none }
  Revision { corrected, replayed: replay.replay(scorebook) }
}
