// Tests of a connection: signing in, reading lines and shutting down. Each command's tests are in
// scenes/.
import server/scenarios { checkpoint, send_sigterm, write_bytes }
import ./scenes/rig { list_piano }
import ./scenes/server { send, sign_in, token, with_server }

with scenarios

test "a client without a good token is cut off, and its requests aren't run" {
  with_server(() => {
    reply = write_bytes("stranger", each("", "AUTH\n", "AUTH guess\n") + "PIANO p1 A4:1\n", 10s)
    expect reply.bytes() == "ERR not_signed_in\n" and reply.is_closed()
    sign_in(["inspector"])
    expect send("inspector", "REPORT p1") == "ERR unknown_piano"
  })
}

test "a line may have spare spaces, tabs and a carriage return" {
  with_server(() => {
    list_piano("A4:1")
    for line in ["  BEATS p1  ", "BEATS\tp1", "BEATS p1\r", " BEATS\tp1 \r"] {
      expect send("inspector", line) == "OK lines=0"
    }
  })
}

test "a line has up to 4,096 bytes before its newline" {
  with_server(() => {
    list_piano("A4:1")
    expect send("inspector", "BEATS p1".pad_end(4_096)) == "OK lines=0"
    expect send("inspector", "BEATS p1".pad_end(4_097)) == "ERR line_too_long"
  })
}

test "an empty line, a command in lower case and a second AUTH aren't commands" {
  line = each("", "report p1", "AUTH {token}")
  with_server(() => {
    list_piano("A4:1")
    reply = write_bytes("inspector", "{line}\n", 1s)
    expect reply.bytes() == "ERR unknown_command\n" and reply.is_closed()
  })
}

test "a line that isn't a command, or is too long, closes the connection" {
  with_server(() => {
    sign_in(["stranger", "rambler"])
    stranger = write_bytes("stranger", "HELLO\nPIANO p1 A0-C8:1\n", 1s)
    expect stranger.bytes() == "ERR unknown_command\n" and stranger.is_closed()

    rambler = write_bytes("rambler", "PIANO ".repeat(1_000), 1s)
    expect rambler.bytes() == "ERR line_too_long\n" and rambler.is_closed()
  })
}

test "a shutdown doesn't wait for an idle client" {
  with_server(() => {
    list_piano("A0-C8:1")
    since = checkpoint()
    send_sigterm()
    expect since.exit_codes() == [0]
    elapsed_ms = checkpoint().at - since.at
    expect elapsed_ms < 1000
  })
}
