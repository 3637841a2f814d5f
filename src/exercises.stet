// What a tutor does with their exercises.
import server/backend { User }
import ./access
import ./state { State }

pub data Listed { key id: Text, title: Text }

export query mine(user: User, db: State) -> List<Listed> {
  access.own_exercises(db, user)
    .map(((id, exercise)) => Listed { id, title: exercise.template.title })
}
