// The word that has been picked up, to be swapped into a full lesson.
import ./game

pub var word: Text? = none

pub fn pick_up(word: Str) { @word = word }

pub fn put_down() { @word = none }

task let_go {
  restart on game.lesson

  put_down()
}
