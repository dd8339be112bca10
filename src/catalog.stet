// The nets, by number. A number always gives the same net.
import random
import ./lessons
import ./puzzle { Puzzle }
import ./sketch

pub type Number = Int where 1 <= it <= lessons.all.size

pub data Level { number: Number, title: Text, hint: Text, puzzle: Puzzle }

const lesson_spare_percent = 60

pub fn level(number: Number) -> Level {
  var rng = random.new(u64(number))
  lesson = lessons.all[number - 1]
  drawn = sketch.read(lesson.drawing)
  puzzle = Puzzle.of(drawn.net, drawn.mouse, lesson_spare_percent, edit rng)
    else panic("a lesson has no solution")
  Level { number, title: lesson.title, hint: lesson.hint, puzzle }
}
