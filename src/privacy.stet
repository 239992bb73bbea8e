// Proves that someone who has an account, but hasn't been let in, learns nothing of the lab's work
// from a query. Nothing calls this code. A visitor is refused before any of these queries is run.
import server/backend { User }
import ./findings
import ./layers
import ./pigments
import ./roles { Role }
import ./spots
import ./state { State }
import ./studies

// Every query that reads pigments, paintings, spots, layers or findings, unless it takes `Staff`.
// Add a case for each new one.
pub type Question =
  | library
  | gallery(is_archived: Bool)
  | study(painting_id: Text)
  | record(painting_id: Text, number: Int)
  | corrections(painting_id: Text, number: Int)
  | histories(painting_id: Text, number: Int)

type Outcome<E> = answered | refused(E)

fn outcome<E>(query: fn() fails E) -> Outcome<E> {
  query() catch refusal { return :refused(refusal) }
  :answered
}

fn ask(user: User, db: State, question: Question) {
  match question {
    :library => _ = pigments.list(user, db)
    :gallery(is_archived) => _ = studies.list(user, db, is_archived)
    :study(painting_id) => _ = studies.one(user, db, painting_id)
    :record(painting_id, number) => _ = findings.list(user, db, painting_id, number)
    :corrections(painting_id, number) => _ = spots.corrections(user, db, painting_id, number)
    :histories(painting_id, number) => _ = layers.histories(user, db, painting_id, number)
  }
}

// They're refused, and in the same words whatever is saved.
pub fn newcomer_learns_nothing(
  user: User,
  one: State,
  another: State,
  question: Question,
) -> ProofOnly<Bool> fails nothing {
  claim result

  if user.role >= Role.analyst.rank() { return proof_only(true) }
  first = outcome(() => ask(user, one, question))
  second = outcome(() => ask(user, another, question))
  proof_only(first is :refused(_) and identical(first, second))
}
