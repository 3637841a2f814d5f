import server/scenarios { anonymous }
import ./account { joined }
import ./main { play }
import ./people { invited }

test "only a tutor has a list of exercises" with scenarios {
  play(() => {
    expect invited("tarek", :tutor).0.send(Server.exercises.mine()).is_empty()
    expect joined("salma").send(Server.exercises.mine()) fails e and e.kind is :forbidden
    expect anonymous().send(Server.exercises.mine()) fails e and e.kind is :signed_out
  })
}
