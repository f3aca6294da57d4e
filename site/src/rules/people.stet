// The people who live in the cul-de-sac.
import json { Json }

// How someone takes a bump from a green neighbor.
pub type Temper = impressionable | stubborn | contented

// Gus owns the new mower. House numbers settle ties between collisions.
pub table Person | house: Int | title: Str | temper: Temper {
  gus            | 1          | "Gus"      | :impressionable
  ada            | 2          | "Ada"      | :impressionable
  ben            | 3          | "Ben"      | :impressionable
  cleo           | 4          | "Cleo"     | :impressionable
  grandma        | 5          | "Grandma"  | :contented
  dev            | 6          | "Dev"      | :impressionable
  elsa           | 7          | "Elsa"     | :impressionable
  hank           | 8          | "Hank"     | :stubborn
  iris           | 9          | "Iris"     | :stubborn
}

// Links and saved puzzles have these names in them, so they can't change.
pub Person is Json

claim every one: Person {
  every other: Person { one == other or one.house != other.house }
}

claim every person: Person {
  (person.temper == :stubborn) == (person is :hank | :iris)
    and (person.temper == :contented) == (person == :grandma)
}

// Renumbering the houses would change how ties come out.
expect Person.all.sorted_by(person => person.house)
  == [:gus, :ada, :ben, :cleo, :grandma, :dev, :elsa, :hank, :iris]
