// The published exercises, as anyone with an account may see them. No formula is in here.
import server/backend { User }
import ../share/passage { Piece }
import ../share/template { Language, Topic }
import ./account
import ./state { Edition, State }

pub data Offer {
  key id: Text,
  title: Text,
  topic: Topic,
  language: Language,
  author: Text,
  questions: Int,
  sample: List<Piece>,
}

// The newest exercises come first.
export query offers(_user: User, db: State) -> List<Offer> {
  ids = db.editions.all().reversed().keys()
  ids.filter_map(id => db.editions.read(id, edition => offer(db, id, edition)))
}

fn offer(db: State, id: Str, edition: Edition) -> Offer {
  (made, middle) = (edition.recipe(), edition.variants[edition.variants.size / 2])
  Offer {
    id,
    title: edition.template.title,
    topic: edition.template.topic,
    language: edition.template.language,
    author: account.name_of(db, edition.author_id),
    questions: edition.variants.size,
    sample: made.wording.fill(middle.numbers, made.notation),
  }
}
