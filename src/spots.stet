// The numbered spots on a painting.
import calls { Edit, Seen }
import server/backend { Tx, User }
import ./access
import ./state { Description, Spot, State, Thousandths }

pub data Details { description: Description, across: Thousandths, down: Thousandths }

pub fn Details.new(spot: Spot) -> Details {
  Details { description: spot.description, across: spot.across, down: spot.down }
}

// Returns the spot's number. The server chooses it, so two people who mark one at once can't clash.
export mutation mark(
  user: User,
  edit db: State,
  edit tx: Tx,
  painting_id: Text,
  details: Details,
) -> Int {
  _ = access.painting(db, access.viewer(user), painting_id)
  Details { description, across, down } = details
  number = db.spots.count_under(painting_id) + 1
  db.spots.insert((painting_id, number), Spot { description, across, down, marker_id: tx.user_id })
  number
}

export mutation correct(
  user: User,
  edit db: State,
  painting_id: Text,
  number: Int,
  change: Edit<Details>,
) -> Details {
  saved = access.spot_to_change(db, access.viewer(user), painting_id, number)
  details = change.over(Details(saved))
  Details { description, across, down } = details
  db.spots.put((painting_id, number), Spot { ..saved, description, across, down })
  details
}

export mutation remove(
  user: User,
  edit db: State,
  painting_id: Text,
  number: Int,
  seen: Seen<Details>,
) {
  saved = access.spot_to_change(db, access.viewer(user), painting_id, number)
  seen.check_unchanged(Details(saved))
  if db.findings.count_under((painting_id, number)) > 0 {
    fail calls.invalid("Spot {number} has findings, so it stays in the record.")
  }

  db.spots.put((painting_id, number), Spot { ..saved, is_removed: true })
}
