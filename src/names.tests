// Who sets the names that findings are credited to, and that no two read alike.
import calls { Edit }
import server/scenarios
import ./account
import ./main { play }
import ./people { analyst }

with scenarios

test "an analyst can't take a colleague's name" {
  play(() => {
    (_, bo) = (analyst("Ann"), analyst("Bo"))
    expect bo.send(Server.account.rename(Edit.of("Bo", "Ann"))) fails e and e.kind is :forbidden
  })
}
