// Playing a scene on data that an earlier build saved.
import server/scenarios { TestClient, anonymous, checkpoint }
import ../main { play_on }
import ../reset
import ./users { mailed_code, signed_in }

// A scene can't check a real password's hash, so each account resets its own first.
pub fn as_tarek_on(state_0: [u8], state_1: [u8], scene: fn(TestClient)) {
  play_on([("data/state.0", state_0), ("data/state.1", state_1)], () => {
    for name in ["admin", "tarek"] {
      since = checkpoint()
      anonymous().send(Server.reset.send_link("{name}@example.com"))
      anonymous().send(Server.reset.set_password(mailed_code(name, since), "a-password"))
    }

    scene(signed_in("tarek"))
  })
}
