// These tests run the real main on a simulated network, disk and clock.
import tasks
import server/scenarios { checkpoint, power_loss, send_sigterm, set_disk_fault, start, write_bytes }
import ./examples { lean_then_fill, leak_on_road, top_up_then_siphoning }
import ./office { Office, at }

with scenarios

const token = "0123456789abcdef0123"

// Starts the server, with the connection "office" signed in.
fn with_server(scenario: fn()) {
  scenarios.run(main, settings: ["--listen", "127.0.0.1:8090", "TOKENS=office:{token}"], () => {
    sign_in("office")
    scenario()
  })
}

fn sign_in(connection: Str) { expect send(connection, "AUTH {token}") == "OK 0" }

// Sends requests on the named connection, which stays open, and returns the replies.
fn send(connection: Str, requests: Str) -> Text {
  write_bytes(connection, "{requests}\n", 10s).bytes().utf8_lossy().trim_end()
}

test "a truck is saved, and can be sent again only with the same rates" {
  with_server(() => {
    expect send("office", "TRUCK KBX1 2.5 35") == "OK 0"
    power_loss()
    start([])
    sign_in("after")
    expect send("after", "TRUCK KBX1 2.5 36").starts_with("ERR conflict")
    expect send("after", "TRUCK KBX1 2.50 35") == "OK 0"
  })
}

test "a line that isn't a command closes the connection, and the lines after it aren't run" {
  with_server(() => {
    sign_in("stranger")
    reply = write_bytes("stranger", "HELLO\nTRUCK KBX1 1 1\n", 1s)
    expect reply.bytes() == "ERR unknown there is no such command\n"
    expect reply.is_closed()
    expect send("office", "TRUCK KBX1 2.5 35") == "OK 0"
  })
}

test "a shutdown doesn't wait for an idle client" {
  with_server(() => {
    expect send("office", "TRUCK KBX1 2.5 35") == "OK 0"
    since = checkpoint()
    send_sigterm()
    expect since.exit_codes() == [0]
    expect checkpoint().at - since.at < 1000
  })
}

test "nothing is run for a client without a valid token" {
  with_server(() => {
    for index, first in ["TRUCK KBX1 1 1", "AUTH", "AUTH wrong", "AUTH {token}0"] {
      reply = write_bytes("stranger-{index}", "{first}\nAUTH {token}\nTRUCK KBX1 1 1\n", 1s)
      expect reply.bytes() == "ERR denied the first line must be AUTH and a valid token\n"
      expect reply.is_closed()
    }

    expect send("office", "TRUCK KBX1 2.5 35") == "OK 0"
  })
}

test "tanks are added to a known truck, and linked" {
  with_server(() => {
    expect send("office", "TANK KBX1 left 0:0 600:300").starts_with("ERR missing")
    expect send("office", "TRUCK KBX1 2.5 35\nTANK KBX1 left 0:0 600:300") == "OK 0\nOK 0"
    expect send("office", "LINK KBX1 left right").starts_with("ERR missing")
    expect send("office", "TANK KBX1 right 0:0 600:300\nLINK KBX1 left right") == "OK 0\nOK 0"
  })
}

// Adds a truck whose one tank holds a liter for each millimeter.
fn add_truck() {
  expect send("office", "TRUCK KBX1 2 30\nTANK KBX1 main 0:0 400:400") == "OK 0\nOK 0"
}

// A reading from the truck while it's parked in a level yard.
fn in_yard(minute: Int, height: Int) -> Text {
  "READ KBX1 2027-01-05T06:{minute.zero_pad(2)}:00Z 0 off {height} level"
}

test "readings are saved once each, in order" {
  with_server(() => {
    add_truck()
    expect send("office", "{in_yard(1, 300)}\n{in_yard(2, 299)}\n{in_yard(1, 300)}")
      == "OK 0\nOK 0\nOK 0"
    expect send("office", in_yard(1, 301)).starts_with("ERR conflict")
    expect send("office", in_yard(0, 300)).starts_with("ERR late")
    expect send("office", "READ KBX1 2127-01-05T06:00:00Z 0 off 300").starts_with("ERR future")
    expect send("office", "READINGS KBX1").starts_with("OK 2\n")
    expect send("office", "READINGS KBX1 2027-01-05T06:02:00Z") == """
      OK 1
      reading time=2027-01-05T06:02:00Z speed=0 engine=off ground=level heights=299 liters=299.00
      """
    expect send("office", "READINGS KBX2").starts_with("ERR missing")
  })
}

test "of two different readings for the same moment, only one is saved" {
  with_server(() => {
    add_truck()
    sign_in("depot")
    replies = simulate(
      only: [],
      () => tasks.all(() => send("office", in_yard(1, 300)), () => send("depot", in_yard(1, 200))),
    )
    expect [replies.0, replies.1].sorted()
      == ["ERR conflict that was already sent with different values", "OK 0"]
  })
}

test "a reading that can't be saved ends the connection, so later ones don't overtake it" {
  with_server(() => {
    add_truck()
    set_disk_fault(:full)
    reply = write_bytes("office", "{in_yard(1, 300)}\n{in_yard(2, 300)}\n", 10s)
    expect reply.bytes() == "ERR down the data could not be saved or read\n"
    expect reply.is_closed()

    set_disk_fault(:ok)
    sign_in("again")
    expect send("again", "READINGS KBX1") == "OK 0"
  })
}

// Sends a reading from the yard for each minute from `first` on.
fn park(connection: Str, first: Int, heights: [Int]) -> Text {
  send(connection, List.filled_by(heights.size, i => in_yard(first + i, heights[i])).join("\n"))
}

test "a level is returned as it settles, and can be listed later" {
  with_server(() => {
    add_truck()
    level = "level tanks=main time=2027-01-05T06:03:00Z cleaned=300.00 settled=300.00 ground=level"
    expect park("office", 0, [340, 301, 299, 300]) == "OK 0\nOK 0\nOK 0\nOK 1\n{level}"
    expect send("office", "LEVELS KBX1") == "OK 1\n{level}"
    expect send("office", "LEVELS KBX1 2027-01-05T06:03:01Z") == "OK 0"
  })
}

// The last of these readings confirms that 50 liters went from the yard.
const theft = [300, 300, 300, 300, 250, 250, 250, 250, 250, 250, 250, 250, 250]
const theft_event = "event id=1 tanks=main kind=drop liters=-50.00 from=2027-01-05T06:01:00Z to=2027-01-05T06:06:00Z before=300.00 after=250.00 checked=2027-01-05T06:09:00Z"

test "an event is returned when it's confirmed, and can be listed later" {
  with_server(() => {
    add_truck()
    expect park("office", 0, theft)
      .ends_with("cleaned=250.00 settled=250.00 ground=level\n{theft_event}")
    _ = park("office", 13, List.filled(9, 390))
    expect send("office", "EVENTS KBX1").starts_with("OK 2\n{theft_event}\n")
    expect send("office", "EVENTS KBX1 2")
      .starts_with("OK 1\nevent id=2 tanks=main kind=refill liters=140.00 ")
  })
}

test "whatever fails, an acknowledged reading is kept, and a retry doesn't count a drop twice" {
  with_server(() => {
    add_truck()
    _ = park("office", 0, theft[..12])
    reply = simulate(() => send("office", in_yard(12, 250)))

    sign_in("again")
    if reply.starts_with("OK") { expect send("again", "EVENTS KBX1") == "OK 1\n{theft_event}" }
    _ = park("again", 0, theft)
    expect send("again", "EVENTS KBX1") == "OK 1\n{theft_event}"
    expect send("again", "READINGS KBX1").starts_with("OK 13\n")
  })
}

test "two offices that stream the same readings at once get one event" {
  with_server(() => {
    add_truck()
    for i in 0..2 { sign_in("client-{i}") }

    replies = simulate(only: [], () => tasks.map_index(2, i => park("client-{i}", 0, theft)))
    expect replies.sum(reply => reply.count("event")) == 1
    expect send("office", "EVENTS KBX1") == "OK 1\n{theft_event}"
  })
}

test "a fall is pending until it's confirmed, and then comes with its readings" {
  with_server(() => {
    add_truck()
    expect send("office", "STATUS KBX1") == "OK 0"
    _ = park("office", 0, theft[..7])
    expect send("office", "EVENTS KBX1") == "OK 0"
    expect send("office", "EVIDENCE KBX1 1").starts_with("ERR missing")
    expect send("office", "STATUS KBX1") == """
      OK 2
      level tanks=main time=2027-01-05T06:06:00Z cleaned=250.00 settled=250.00 ground=level
      pending tanks=main kind=fall liters=-50.00 from=2027-01-05T06:01:00Z to=2027-01-05T06:06:00Z before=300.00 after=250.00
      """

    _ = park("office", 7, theft[7..])
    expect send("office", "STATUS KBX1").starts_with("OK 1\nlevel ")
    readings = List.filled_by(9, i => {
      "reading time=2027-01-05T06:0{i + 1}:00Z speed=0 engine=off ground=level heights={theft[i + 1]} liters={theft[i + 1]}.00"
    })

    expect send("office", "EVIDENCE KBX1 1") == "OK 10\n{theft_event}\n{readings.join("\n")}"
    expect send("office", "EVIDENCE KBX1 1 2027-01-05T06:09:00Z")
      == "OK 2\n{theft_event}\n{readings[8]}"
  })
}

test "the balance covers the truck's whole life, or a period of it" {
  with_server(() => {
    add_truck()
    expect send("office", "BALANCE KBX1") == "OK 0"
    _ = park("office", 0, theft[..] + List.filled(9, 390))
    expect send("office", "BALANCE KBX1") == """
      OK 1
      balance tanks=main from=2027-01-05T06:03:00Z to=2027-01-05T06:18:00Z start=300.00 refills=140.00 consumption=0.00 unexplained=50.00 end=390.00 drops=50.00 unobserved=0.00 adjustments=0.00
      """
    expect send("office", "BALANCE KBX1 2027-01-05T05:00:00Z 2027-01-05T06:10:00Z")
      .contains(" start=300.00 refills=0.00 consumption=0.00 unexplained=50.00 end=250.00 ")
    expect send("office", "BALANCE KBX1 2027-01-05T06:10:00Z 2027-01-05T07:00:00Z")
      .contains(" start=250.00 refills=140.00 consumption=0.00 unexplained=0.00 end=390.00 ")
    expect send("office", "BALANCE KBX1 2027-01-05T05:00:00Z 2027-01-05T06:00:00Z") == "OK 0"
  })
}

test "a siphoning from a truck that idles in a level yard is reported, and every reading is kept" {
  with_server(() => {
    add_truck()
    heights = List.filled_by(45, i => 300 - 2 * (i - 9).clamp(0, 25))
    readings = List.filled_by(45, i => in_yard(i, heights[i]).replace(" off ", " on "))
    _ = send("office", readings.join("\n"))

    sign_in("again")
    expect send("again", "READINGS KBX1").starts_with("OK 45\n")
    expect send("again", "EVENTS KBX1").starts_with("OK 1\nevent id=1 tanks=main kind=drop ")
  })
}

test "a drop is reported while the GPS drifts, and its readings show the speeds that were sent" {
  with_server(() => {
    add_truck()
    readings =
      List.filled_by(theft.size, i => in_yard(i, theft[i]).replace(" 0 off ", " {i % 3 * 4} off "))
    expect send("office", readings.join("\n")).ends_with(theft_event)
    for request in ["READINGS KBX1", "EVIDENCE KBX1 1"] {
      expect send("office", request).contains("time=2027-01-05T06:04:00Z speed=4 engine=off ")
    }
  })
}

test "a purchase is the same if one receipt comes before any reading, and one after a restart" {
  with_server(() => {
    expect send("office", "TRUCK T 2.5 40\nTANK T main 0:0 60000:600") == "OK 0\nOK 0"
    expect send("office", "RECEIPT T B2 2026-09-21T03:40:00Z 80") == "OK 0"

    // Open road, a fill of 200, and open road.
    readings = List.filled_by(390, i => {
      minute = i + 1
      driven = min(minute, 180) + max(minute - 210, 0)
      height = 40_000 - 40 * driven + 2_000 * (minute - 190).clamp(0, 10)
      clock = "{(minute / 60).zero_pad(2)}:{(minute % 60).zero_pad(2)}"
      "READ T 2026-09-21T{clock}:00Z {if 180 < minute <= 210 { "0 off" } else { "60 on" }} {height}"
    })

    // `send` returns at the first pause, so a longer batch wouldn't all be acknowledged.
    for batch in readings.chunks(30) { expect send("office", batch.join("\n")).count("OK") == 30 }

    power_loss()
    start([])
    sign_in("after")
    expect send("after", "RECEIPT T B1 2026-09-21T03:20:00Z 120") == "OK 0"
    expect send("after", "PURCHASES T") == """
      OK 1
      purchase from=2026-09-21T03:08:00Z to=2026-09-21T03:40:00Z receipts=B1,B2 refills=1 paid=200.00 seen=200.00 missing=0.00 verdict=matched
      """
  })
}

test "a verdict that a day of readings gave is the same after a restart" {
  with_server(() => {
    add_truck()
    expect send("office", "RECEIPT KBX1 A1 2026-09-21T05:00:00Z 250") == "OK 0"

    // Parked on unmarked ground, with a reading every 10 minutes until 05:00 on the next day.
    readings = List.filled_by(29 * 6 + 1, i => {
      clock = "{(i / 6 % 24).zero_pad(2)}:{i % 6}0"
      "READ KBX1 2026-09-{21 + i / (24 * 6)}T{clock}:00Z 0 off 300"
    })

    for batch in readings.chunks(25) { expect send("office", batch.join("\n")).count("OK") == 25 }

    before = send("office", "PURCHASES KBX1\nSPENDING KBX1")
    expect before.contains(" verdict=short\n") and before.contains(" short=250.00 ")
    power_loss()
    start([])
    sign_in("after")
    expect send("after", "PURCHASES KBX1\nSPENDING KBX1") == before
  })
}

// Sends the requests, and expects the replies that `desk` gets for them.
fn expect_same_replies(connection: Str, requests: [Text], edit desk: Office) {
  for batch in requests.chunks(20) {
    var expected = List<Text>()
    for request in batch {
      reply = desk.ask(request)
      expected.push("OK {reply.size}")
      expected.append(reply)
    }

    expect send(connection, batch.join("\n")) == expected.join("\n")
  }
}

test "a restart changes no reply, just before a fill, just after a top-up or during a leak" {
  set_time_limit(120s)
  (begun, clock) = match each(0..3) {
    0 => (lean_then_fill(), "03:27")
    1 => (top_up_then_siphoning(), "05:20")
    else => (leak_on_road(), "04:30")
  }

  var trip = begun
  trip.drive(300)
  last = trip.writes.find_where(request => request.starts_with("READ T {at(clock)}"))
    else panic("the trip has that reading")
  reports: List<Text> = ["STATUS T", "LEVELS T", "EVENTS T", "BALANCE T", "PURCHASES T"]

  with_server(() => {
    var never_stopped = Office()
    expect_same_replies("office", trip.writes[..last + 1], edit never_stopped)
    send_sigterm()
    start([])
    sign_in("after")
    expect_same_replies("after", reports + trip.writes[last + 1..] + reports, edit never_stopped)
  })
}

test "of two trucks that claim one receipt number at once, only one gets it" {
  with_server(() => {
    add_truck()
    expect send("office", "TRUCK KBX2 2 30") == "OK 0"
    sign_in("depot")
    replies = simulate(
      only: [],
      () => tasks.all(
        () => send("office", "RECEIPT KBX1 A1 2027-01-05T06:00:00Z 200"),
        () => send("depot", "RECEIPT KBX2 A1 2027-01-05T06:00:00Z 200"),
      ),
    )
    expect [replies.0, replies.1].sorted()
      == ["ERR conflict that was already sent with different values", "OK 0"]
    expect send("office", "RECEIPTS KBX1\nRECEIPTS KBX2").count("number=A1") == 1
  })
}

test "whatever fails, an acknowledged receipt or void is kept, and a retry doesn't undo either" {
  with_server(() => {
    add_truck()
    receipt = "RECEIPT KBX1 A1 2027-01-05T06:00:00Z 200"
    listed = "OK 1\nreceipt number=A1 time=2027-01-05T06:00:00Z liters=200.00 void="
    reply = simulate(() => send("office", "{receipt}\nVOID KBX1 A1"))

    sign_in("again")
    if reply.starts_with("OK") { expect send("again", "RECEIPTS KBX1").starts_with(listed) }
    if reply == "OK 0\nOK 0" { expect send("again", "RECEIPTS KBX1") == "{listed}yes" }
    expect send("again", "{receipt}\nVOID KBX1 A1\n{receipt}") == "OK 0\nOK 0\nOK 0"
    expect send("again", "RECEIPTS KBX1") == "{listed}yes"
  })
}
