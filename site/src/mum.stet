// Mum works out the hint or the check that the game is waiting for. She stops as soon as it's no
// longer wanted.
import worker
import ./game
import ./hand
import ./rules/check { Advice }
import ./rules/piglet { Piglet }
import ./rules/question { Answer, Question }

pub var is_taking_a_while = false

// Her advice is about the whole heap, so it may not be true while a piglet is lifted out.
pub live advice: Advice? = if hand.heap == game.heap { game.advice } else { none }

pub live starred: List<Piglet> = @advice?.starred else []

task think {
  restart on game.question

  asked = game.question else return
  answer = if asked.needs_search() { await search(asked) } else { asked.answer() }

  // A press may yet become a drag or a trace, which drops the question.
  await until not hand.is_pressing
  game.take_answer(answer)
}

task watch_the_clock {
  restart on game.question

  @is_taking_a_while = false
  if game.question is none { return }
  await sleep(250ms)
  @is_taking_a_while = true
}

fn search(asked: Question) -> Answer {
  if await worker.run(() => asked.answer()) is some(answer) { return answer }
  answer = asked.answer()

  // That held up the page, so whatever the player did meanwhile has to be heard first.
  await sleep(20ms)
  answer
}
