// Starts on data that an earlier build saved, in a scene whose clock began at the same time.
//
// Ann, in 101, approved a visitor and made an invitation. She was moved to 202, approved another,
// and was moved back. Bo was moved from 203 to 201, and approved a visitor. Then it was killed.
// Every scene draws the same random codes, so that one threw 500 away first.
import server/scenarios { kill, start, wait, write_file }
import ../helpers { codes_in }
import ../main { connect_desk, connect_panel, receive, send, tomorrow, with_server }

with scenarios

const idle_log: [u8] = embed "old_data/state.0"
const log: [u8] = embed "old_data/state.1"  // The zeros that ended it have been cut off.

const anns_token = "69c7fc4864b112fdc24fed6a3182cfe6"
const bos_token = "8a81db2be1986565e4c601d1bada04b3"
const pass_to_101 = "ffdc7a795903d65e861dea26b4aec7b6"
const pass_to_202 = "8a5a7269fdfc01ef245b5b60781f31f2"
const pass_to_201 = "092f06a831a555a5aa5d8cec57f1dd69"
const invitation_code = "6811b6ce51136b5ba2dac636a53af138"

test "stays, invitations and passes that an earlier build saved around moves mean the same" {
  with_server(() => {
    kill()
    wait(10s)
    write_file("data/state.0", idle_log)
    write_file("data/state.1", concat([log, List.filled(4_096, u8(0))]))
    start([])
    connect_desk("desk")
    connect_panel("gate")

    expect send("desk", "STAYS") == "OK 101={tomorrow} 201={tomorrow}"
    expect send("ann", "GUEST {anns_token}") == "OK 101"
    expect send("bo", "GUEST {bos_token}") == "OK 201"
    for pass in [pass_to_101, pass_to_201] { expect send("gate", "PASS {pass}") == "OPEN gate" }

    detour = send("gate", "PASS {pass_to_202}")
    expect detour.starts_with("DETOUR ") and codes_in(detour).keys() == ["gate", "stairs"]
    expect codes_in(send("gate", "ENTER {invitation_code}")).keys() == ["gate", "stairs"]
    expect receive("ann").starts_with("ARRIVED ")
  })
}
