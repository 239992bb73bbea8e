// The numbered spots on a painting.
import calls { Edit, Seen }
import server/backend { Tx, User }
import ./access
import ./account
import ./naming { looks_blank }
import ./state { Description, Spot, State, Thousandths }

pub data Details { description: Description, across: Thousandths, down: Thousandths }

pub fn Details.new(spot: Spot) -> Details {
  Details { description: spot.description, across: spot.across, down: spot.down }
}

// Returns the spot's number. The server chooses it, so two people who mark one at once can't clash.
export mutation mark(
  user: User,
  edit db: State,
  edit tx: Tx,
  painting_id: Text,
  details: Details,
) -> Int {
  _ = access.painting(db, access.viewer(user), painting_id)
  Details { description, across, down } = details
  check_description(description)
  number = db.spots.count_under(painting_id) + 1
  db.spots.insert((painting_id, number), Spot { description, across, down, marker_id: tx.user_id })
  number
}

export mutation correct(
  user: User,
  edit db: State,
  edit tx: Tx,
  painting_id: Text,
  number: Int,
  change: Edit<Details>,
) -> Details {
  saved = access.spot_to_change(db, access.viewer(user), painting_id, number)
  details = change.over(Details(saved))
  if details == Details(saved) { return details }
  if details.description != saved.description { check_description(details.description) }
  if db.findings.count_under((painting_id, number)) > 0 {
    turn = db.corrections.count_under((painting_id, number)) + 1
    db.corrections.insert((painting_id, number, turn), state.Correction {
      description: saved.description,
      across: saved.across,
      down: saved.down,
      corrector_id: tx.user_id,
      corrected_at: tx.now,
    })
  }

  Details { description, across, down } = details
  revision = saved.revision + 1
  db.spots.put((painting_id, number), Spot { ..saved, description, across, down, revision })
  details
}

fn check_description(description: Str) {
  if looks_blank(description) {
    fail calls.invalid("Enter a description.", field: "description")
  }
}

pub data Correction { was: Details, corrector: Text, corrected_at: Moment }

// Gives the oldest first.
export query corrections(
  user: User,
  db: State,
  painting_id: Text,
  number: Int,
) -> List<Correction> {
  viewer = access.viewer(user)
  _ = access.spot(db, viewer, painting_id, number)
  access.corrections(db, viewer, painting_id, number).map(saved => {
    state.Correction { description, across, down, corrector_id, corrected_at } = saved
    corrector = account.name_of(db, corrector_id)
    Correction { was: Details { description, across, down }, corrector, corrected_at }
  })
}

export mutation remove(
  user: User,
  edit db: State,
  painting_id: Text,
  number: Int,
  seen: Seen<Details>,
) {
  saved = access.spot_to_remove(db, access.viewer(user), painting_id, number)
  seen.check_unchanged(Details(saved))
  if db.findings.count_under((painting_id, number)) > 0 {
    fail calls.invalid("Spot {number} has findings, so it stays in the record.")
  }

  db.spots.put((painting_id, number), Spot { ..saved, is_removed: true })
}
