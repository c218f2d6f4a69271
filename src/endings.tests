import tasks
import ./team { Source }

fn Endings.keep_game(edit self, number: Int, started_by: Source, keyless: Face? = none) {
  var keys: Both<Text?> = Both { top: "top-{number}", under: "under-{number}" }
  if keyless is some(face) { keys.on(face) = none }
  @keep(Ending {
    island: "skye",
    keys,
    text: "{number}",
    logs: Both { top: "", under: "" },
    desertion: Desertion { started_by, left_at: Clock.monotonic() },
  })

  _ = tasks.sleep(1s)
}

test "past the limit, the address with the most endings loses its oldest, on both faces" {
  var endings = Endings { max_count: 3 }
  endings.keep_game(0, 7)
  for number in 1..5 { endings.keep_game(number, 9) }

  face = each(Face.all)
  found = [0, 1, 2, 3, 4].filter_map(number => {
    endings.find(Join { island: "skye", face, player: "ann", key: "{face}-{number}" })
  })

  expect found.map(ending => copy ending.text) == ["0", "3", "4"]
}

test "an ending takes one place until it goes, whether it has one key or two" (
  keyless: [Face?; 10],
  idle_after: u8,
) {
  var endings = Endings { max_count: 3 }, kept = List<Int>()
  for number in 0..10 {
    endings.keep_game(number, 7, keyless[number])
    kept.push(number)
    if kept.size > 3 { _ = kept.remove(0) }
    if number == idle_after % 10 {
      _ = tasks.sleep(1h)
      kept.clear()
    }

    endings.forget_expired(Clock.monotonic())
    for past in 0..=number {
      for face in Face.all {
        join = Join { island: "skye", face, player: "ann", key: "{face}-{past}" }
        expect (endings.find(join) is not none) == (kept.has(past) and keyless[past] != face)
        expect endings.find(Join { ..join, key: none }) is none
      }
    }
  }
}

expect Endings().max_count == 10_000
