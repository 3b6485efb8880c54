// All of the office's requests, and the rules for changing them.
must only panic explicitly

import ./request { Intake, Number, Request }

pub type Refusal =
  | missing  // There's no request with that number.
  | early    // The request would be perfected before it was received.

pub type Office { pub readonly requests: Map<Number, Request> = Map(), last_number: Number = 0 }
  claim every number, request in @requests { request.number == number and number <= @last_number }

pub fn Office.new() -> Office { Office {} }

pub fn Office.enter(edit self, intake: Intake) -> Request {
  // It's refused exactly when its dates are in the wrong order.
  claim fails == (intake.perfected is some(date) and date < intake.received)
  claim if fails { identical(self, old self) }

  // It never takes another request's number.
  claim if succeeds {
    not (old @requests).has(result.number) and changed_only(old self, self, result)
  }

  Intake { received, perfected, pages, offices, subject } = intake
  if perfected is some(date) and date < received { fail Refusal.early }
  request = Request {
    number: Number.of(@last_number + 1) else panic("memory runs out before the numbers do"),
    received,
    perfected,
    pages,
    offices,
    subject,
    stage: if perfected is none { :incomplete } else { :queued },
  }

  @store(request)
  request
}

// Puts back a request from a snapshot.
pub fn Office.restore(edit self, request: Request) {
  claim changed_only(old self, self, request)

  @store(request)
}

// Adds or replaces a request. Every change goes through here.
fn Office.store(edit self, request: Request) {
  claim changed_only(old self, self, request)

  @requests[request.number] = request
  @last_number = max(@last_number, request.number)
}

// Whether `after` has this request, and all of the others just as they were in `before`.
spec fn changed_only(before: Office, after: Office, request: Request) -> Bool {
  after.requests.get(request.number) == request and every other: Number {
    other == request.number or after.requests.get(other) == before.requests.get(other)
  }
}
