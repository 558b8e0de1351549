// Questions for other tests to use.
import random
import ./questions { Question }
import ./situations { Situation }

pub fn sample(situation: Situation, seed: Int = 0) -> Question {
  var rng = random.new(seed)
  situations.make_question(situation, edit rng)
}
