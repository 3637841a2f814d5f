// A tutor's own exercises.
import ../../src/exercises
import ./layout { Shell }

view ExercisesScreen() at "/exercises" in Shell {
  live listed = await Server.exercises.mine()

  <title>"My exercises"</title>
  <h1>"My exercises"</h1>
  <ul class="list">
    for exercise in @listed { <li>{exercise.title}</li> }
  </ul>
}
