// The player's best stars, which are kept in the browser.
import storage

import ./rules/challenge { challenge_of }
import ./rules/progress { Progress, StarCount }
import ./rules/visit { Visit }

live saved = storage.slot("green-with-envy", Progress(), from_text: progress.from_saved)
pub live is_newcomer = @saved.value == Progress()
pub live first_unsolved = @saved.value.first_unsolved()

pub fn best_for(visit: Visit) -> Int {
  match visit {
    :numbered(choice) => @saved.value.stars(choice)
    :shared(draft) => @saved.value.shared_stars(challenge_of(draft))
    else => 0
  }
}

pub fn save(visit: Visit, stars: StarCount) {
  match visit {
    :numbered(choice) => @saved.change(it => it.record(choice, stars))
    :shared(draft) => @saved.change(it => it.record_shared(challenge_of(draft), stars))
    else => {}
  }
}
