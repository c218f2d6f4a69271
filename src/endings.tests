import tasks
import ./team { Source }

fn Endings.keep_game(edit self, number: Int, started_by: Source) {
  @keep(Ending {
    island: "skye",
    keys: Both { top: "top-{number}", under: "under-{number}" },
    text: "{number}",
    desertion: Desertion { started_by, left_at: Clock.monotonic() },
  })

  _ = tasks.sleep(1s)
}

test "past the limit, the address with the most endings loses its oldest, on both faces" {
  var endings = Endings { max_count: 3 }
  endings.keep_game(0, 7)
  for number in 1..5 { endings.keep_game(number, 9) }

  face = each(Face.all)
  found = [0, 1, 2, 3, 4].filter_map(number => {
    endings.find(Join { island: "skye", face, player: "ann", key: "{face}-{number}" })
  })

  expect found.map(ending => copy ending.text) == ["0", "3", "4"]
}

expect Endings().max_count == 10_000
