// What full memory refuses. The shortage is only simulated, so the scripts in test/ try a real one.
import runtime
import server/scenarios { close }
import ./helpers { ask, enter, send, with_server }

with scenarios

test "short memory refuses ENTER and PERFECT until there's more, and the other commands go on" {
  with_server(() => {
    enter("2027-02-01")
    expect ask("clerk", "ENTER 2027-02-01 - 1 0 Deeds") == "OK 2 simple standard incomplete"
    runtime.simulate_memory_shortage(true)
    expect ask("clerk", "ENTER 2027-02-01 - 1 0 Emails") == "ERR unavailable"
    expect ask("clerk", "PERFECT 2 2027-02-02") == "ERR unavailable"
    expect ask("clerk", "SHOW 2") == "OK 2 simple standard incomplete"
    expect ask("clerk", "CORRECT 2 received 2027-01-31") == "OK 2 simple standard incomplete"
    expect ask("clerk", "CORRECT 1 perfected 2027-02-02") == "OK 1 simple standard queued"
    expect ask("clerk", "EXPEDITE 1") == "OK 1 simple expedited queued"
    expect ask("ann", "TAKE simple") == "OK 1 simple expedited held"
    expect ask("ann", "RETURN 1") == "OK 1 simple expedited queued"
    expect ask("ann", "TAKE simple") == "OK 1 simple expedited held"
    expect ask("ann", "FINISH 1") == "OK 1 simple expedited finished"
    expect ask("boss", "REPORT simple") == "OK length=0 oldest=- age_days=-"

    runtime.simulate_memory_shortage(false)
    expect ask("clerk", "PERFECT 2 2027-02-02") == "OK 2 simple standard queued"
  })
}

test "short memory refuses a named TAKE only while 1,000 requests are held, and never an unnamed one" {
  with_server(() => {
    for i in 0..100 {
      lines =
        "ENTER 2027-02-01 2027-02-01 1 0 Maps\nTAKE simple\n".repeat(if i == 0 { 8 } else { 10 })
      expect not send("w{i}", "NAME w{i}\n{lines}SHOW 1").contains("ERR")
      close("w{i}")
    }

    for _ in 0..4 { enter("2027-02-01") }
    runtime.simulate_memory_shortage(true)
    expect ask("guest", "TAKE simple") == "OK 999 simple standard held"
    expect send("ann", "NAME ann") == "OK name=ann holds=-"
    expect ask("ann", "TAKE simple") == "OK 1000 simple standard held"
    expect ask("ann", "TAKE simple") == "ERR unavailable"
    expect ask("boss", "HELD simple 999") == "OK count=1000 1000:ann:2027-03-01"

    expect ask("stranger", "TAKE simple") == "OK 1001 simple standard held"
    for number in [1, 2] {
      expect ask("boss", "RELEASE {number} w0").ends_with(" queued")
    }

    expect ask("ann", "TAKE simple") == "OK 1 simple standard held"
    runtime.simulate_memory_shortage(false)
    expect ask("ann", "TAKE simple") == "OK 2 simple standard held"
  })
}
