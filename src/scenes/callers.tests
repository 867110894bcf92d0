// Several callers share one tank. With `only: []` a simulation has no faults, and just the order of
// the server's tasks changes.
import tasks
import server/scenarios { wait }
import ../main { with_server }
import ../wire { join_words, words_hex }
import ./helpers/client { ask, exchange, read_words }
import ./helpers/maps { brine }

test "callers share one tank, and a refused write leaves it alone" with scenarios {
  with_server(brine(), () => {
    exchange("06 0003 01F4", "06 0003 01F4")
    exchange("10 0000 0006 0C 03E8 0000 0000 0000 42C8 0000", "90 04")
    exchange("03 0000 0007", "03 0E 0000 0000 0000 01F4 0000 0000 0000", caller: "b")
  })
}

test "callers who write at once never see a mixture of their writes" with scenarios {
  with_server(brine(), () => {
    seen = simulate(only: [], () => tasks.map_index(3, i => {
      caller = "caller-{i}"
      exchange("10 0000 0004 08 {words_hex([u16(i + 1); 4])}", "10 0000 0004", caller)
      read_words("03 0000 0004", caller)
    }))

    for words in seen { expect words[0] > 0 and words == [words[0]; 4] }
  })
}

test "callers who write coils and registers at once never see a mixture" with scenarios {
  with_server(brine(), () => {
    seen = simulate(only: [], () => tasks.map_index(3, i => {
      caller = "caller-{i}"
      match i {
        0 => exchange("0F 0000 0004 01 05", "0F 0000 0004", caller)
        1 => exchange("0F 0000 0004 01 0A", "0F 0000 0004", caller)
        else => exchange("10 0000 0004 08 0001 0001 0000 0000", "10 0000 0004", caller)
      }

      ask("01 0000 0004", caller)
    }))

    for reply in seen { expect reply is [1, 1, 0x05 | 0x0A | 0x03] }
  })
}

// The volume's high word changes at 65.536 litres, which the tank passes during these reads.
test "callers who read a filling tank at once each see one instant" with scenarios {
  with_server(brine(), () => {
    exchange("10 0000 0002 04 03E8 03E8", "10 0000 0002")
    wait(4s)
    simulate(only: [], () => {
      _ = tasks.map_index(
        3,
        i => for _ in 0..6 {
          words = read_words("04 0000 0003", caller: "caller-{i}")
          expect words[0] > 0 and join_words(words[1], words[2]) == 100 * Int(words[0])
        },
      )
    })
  })
}
