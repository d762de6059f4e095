// Servers that go on sending after the last step.
import server/scenarios
import ../samples { hex }
import ./drafts { alert, bye, ping, ping_text, pong }
import ./stage { report_on_server }

// The tag of each message in `bytes`, under the draft above.
fn tags_in(bytes: [u8]) -> List<u8> {
  var tags = List<u8>(), at = 0
  while at < bytes.size {
    tags.push(bytes[at])
    at += 3 + Int(bytes.be16(at + 1) else panic("cut short"))
  }

  tags
}

test "a server that answers an unknown message as well as the real one fails" with scenarios {
  is_slow = each(false, true)
  report = report_on_server(ping_text, ping, [], (_, received) => {
    answers = tags_in(received).map(_ => pong)
    if is_slow { answers } else { [answers.join([])] }
  })

  expect report.contains("The server: 7 failed, 0 unclear, 0 tolerated")
  expect report.count("the server unexpectedly sent `pong`\n") == 7
}

test "a server that answers an unknown message and objects to the real one fails" with scenarios {
  report = report_on_server(ping_text, ping, [], (_, received) => {
    if tags_in(received).size > 1 { [pong, alert] } else { [pong] }
  })

  expect report.contains("The server: 7 failed, 0 unclear, 0 tolerated")
  expect report.count("the server unexpectedly sent `alert`\n") == 7
}

test "a server that answers everything fails, even if plain runs have a spare answer"
    with scenarios {
  report = report_on_server(ping_text, ping, bye, (_, received) => tags_in(received).map(_ => pong))
  expect report.contains("The server: 7 failed, 0 unclear, 0 tolerated")
}

test "a usual goodbye, a missing one and an ignorable message are all tolerated" with scenarios {
  (plain, varied) = each((bye, bye), (bye, List<u8>()), (List<u8>(), hex("f0 0000")))
  report = report_on_server(ping_text, ping, [], (_, received) => {
    [pong, if received == ping { plain } else { varied }]
  })

  expect report.contains("The server: 0 failed, 0 unclear, 7 tolerated")
}
