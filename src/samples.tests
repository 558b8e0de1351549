// Questions for other tests to use.
import random
import ./questions { Question }
import ./situations { Situation }
import ./vessels { Class }

pub fn sample(situation: Situation, seed: Int = 0) -> Question {
  var rng = random.new(seed)
  situations.make_question(situation, List.filled(Class.all.size, 1.0), edit rng)
}
