// The address names the target, so that a puzzle can be sent to a friend.
import router
import ./puzzle { Puzzle, first_puzzle }
import ./targets { Refusal, puzzle_for }

pub fn address_of(target: Str) -> Href { "?say={target}" }

live asked_for = router.query("say")
live opened = open(@asked_for else first_puzzle().target())
pub live puzzle = @opened.0
pub live refusal = @opened.1

fn open(written: Str) -> (Puzzle, Refusal?) {
  puzzle_asked_for = puzzle_for(written) catch refusal { return (first_puzzle(), refusal) }
  (puzzle_asked_for, none)
}
