// These tests run the real main on a simulated network, disk and clock.
import server/scenarios { checkpoint, power_loss, send_sigterm, start, write_bytes }

with scenarios

const token = "0123456789abcdef0123"

// Starts the server, with the connection "office" signed in.
fn with_server(scenario: fn()) {
  scenarios.run(main, settings: ["--listen", "127.0.0.1:8090", "TOKENS=office:{token}"], () => {
    sign_in("office")
    scenario()
  })
}

fn sign_in(connection: Str) { expect send(connection, "AUTH {token}") == "OK 0" }

// Sends requests on the named connection, which stays open, and returns the replies.
fn send(connection: Str, requests: Str) -> Text {
  write_bytes(connection, "{requests}\n", 10s).bytes().utf8_lossy().trim_end()
}

test "a truck is saved, and can be sent again only with the same rates" {
  with_server(() => {
    expect send("office", "TRUCK KBX1 2.5 35") == "OK 0"
    power_loss()
    start([])
    sign_in("after")
    expect send("after", "TRUCK KBX1 2.5 36").starts_with("ERR conflict")
    expect send("after", "TRUCK KBX1 2.50 35") == "OK 0"
  })
}

test "a line that isn't a command closes the connection, and the lines after it aren't run" {
  with_server(() => {
    sign_in("stranger")
    reply = write_bytes("stranger", "HELLO\nTRUCK KBX1 1 1\n", 1s)
    expect reply.bytes() == "ERR unknown there is no such command\n"
    expect reply.is_closed()
    expect send("office", "TRUCK KBX1 2.5 35") == "OK 0"
  })
}

test "a shutdown doesn't wait for an idle client" {
  with_server(() => {
    expect send("office", "TRUCK KBX1 2.5 35") == "OK 0"
    since = checkpoint()
    send_sigterm()
    expect since.exit_codes() == [0]
    expect checkpoint().at - since.at < 1000
  })
}

test "nothing is run for a client without a valid token" {
  with_server(() => {
    for index, first in ["TRUCK KBX1 1 1", "AUTH", "AUTH wrong", "AUTH {token}0"] {
      reply = write_bytes("stranger-{index}", "{first}\nAUTH {token}\nTRUCK KBX1 1 1\n", 1s)
      expect reply.bytes() == "ERR denied the first line must be AUTH and a valid token\n"
      expect reply.is_closed()
    }

    expect send("office", "TRUCK KBX1 2.5 35") == "OK 0"
  })
}

test "tanks are added to a known truck, and linked" {
  with_server(() => {
    expect send("office", "TANK KBX1 left 0:0 600:300").starts_with("ERR missing")
    expect send("office", "TRUCK KBX1 2.5 35\nTANK KBX1 left 0:0 600:300") == "OK 0\nOK 0"
    expect send("office", "LINK KBX1 left right").starts_with("ERR missing")
    expect send("office", "TANK KBX1 right 0:0 600:300\nLINK KBX1 left right") == "OK 0\nOK 0"
  })
}
