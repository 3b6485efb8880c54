// Caseworkers take, finish and return requests.
import tasks
import server/scenarios
import ./helpers { ask, brief, enter, send, with_server }

with scenarios

test "caseworkers take their own track's requests in order" {
  with_server(() => {
    for date in ["2027-02-02", "2027-02-01", "2027-02-01", "2027-02-09"] { enter(date) }
    expect ask("clerk", "ENTER 2027-01-01 2027-01-01 500 0 Emails")
      == "OK 5 complex standard queued"
    expect ask("clerk", "ENTER 2027-01-01 - 1 0 Deeds") == "OK 6 simple standard incomplete"
    expect ask("clerk", "EXPEDITE 4") == "OK 4 simple expedited queued"

    expect ask("ann", "TAKE simple") == "OK 4 simple expedited held"
    expect ask("bo", "TAKE simple") == "OK 2 simple standard held"
    expect ask("cy", "TAKE simple") == "OK 3 simple standard held"
    expect ask("di", "TAKE simple") == "OK 1 simple standard held"
    expect ask("ed", "TAKE simple 0") == "ERR empty"
    expect ask("ed", "TAKE complex") == "OK 5 complex standard held"
  })
}

test "only its holder can finish or return a request, and a finished one stays finished" {
  with_server(() => {
    enter("2027-02-01")
    expect ask("ann", "FINISH 1") == "ERR unheld"
    expect ask("ann", "TAKE simple") == "OK 1 simple standard held"
    expect ask("ann", "TAKE complex") == "ERR holding"
    expect ask("bo", "FINISH 1") == "ERR unheld"
    expect ask("bo", "RETURN 1") == "ERR unheld"
    expect ask("ann", "FINISH 2") == "ERR missing"

    expect ask("ann", "FINISH 1") == "OK 1 simple standard finished"
    expect ask("ann", "RETURN 1") == "ERR unheld"
    expect ask("clerk", "EXPEDITE 1") == "ERR finished"
    expect ask("boss", "REPORT simple") == "OK length=0 oldest=- age_days=-"
  })
}

test "a returned request goes back to its place, behind one that has since come ahead of it" {
  with_server(() => {
    for date in ["2027-02-02", "2027-02-03"] { enter(date) }
    expect ask("ann", "TAKE simple") == "OK 1 simple standard held"
    enter("2027-02-01")
    expect ask("ann", "RETURN 1") == "OK 1 simple standard queued"

    for number in [3, 1, 2] {
      expect ask("ann", "TAKE simple") == "OK {number} simple standard held"
      expect ask("ann", "FINISH {number}") == "OK {number} simple standard finished"
    }
  })
}

test "more caseworkers than requests ask at once, and each request goes to one of them" {
  with_server(() => {
    for date in ["2027-02-01", "2027-02-02"] { enter(date) }
    replies = simulate(only: [], () => tasks.map_index(4, i => ask("worker-{i}", "TAKE simple 0")))
    expect replies.sorted()
      == ["ERR empty", "ERR empty", "OK 1 simple standard held", "OK 2 simple standard held"]
  })
}

test "a request can be taken as soon as its clerk has been told that it's queued" {
  with_server(() => {
    replies = simulate(only: [], () => tasks.map_index(3, i => {
      lines = send("clerk-{i}", "ENTER 2027-02-01 2027-02-01 1 0 Maps\nTAKE simple 0")
      brief(lines.lines()[1])
    }))

    expect replies.sorted() == List.filled_by(3, i => "OK {i + 1} simple standard held")
  })
}
