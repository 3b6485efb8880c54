// Parses a client's lines, and words the replies. README.md describes the protocol.
must only panic explicitly

import time { Date }
import ./office { Listing, Report }
import ./request { Count, DateField, Intake, Name, Number, Request, Stage, Subject, Track }

const earliest_date = Date { year: 1900, month: 1, day: 1 }

pub type Message =
  | enter(Intake)
  | perfect(Number, Date)
  | correct(Number, DateField, Date)
  | expedite(Number)
  | give_name(Name)
  | take_next(Track, timeout: Duration)
  | finish(Number)
  | hand_back(Number)
  | show(Number)
  | report(Track)
  | held(Track, after: Number)
  | release(Number, Name?)

pub type BadLine =
  | unknown  // It isn't a command.
  | syntax   // An argument is missing, extra or malformed.
  | future   // A date is after today.
  | past     // A date is before 1900.

pub fn parse(line: [u8], today: Date) -> Message fails BadLine {
  words = line.words().list()
  [verb, ..] = words else fail BadLine.unknown
  arguments = words[1..]
  match verb.utf8() else fail BadLine.unknown {
    "ENTER" => :enter(parse_intake(arguments, today))
    "PERFECT" => {
      [number, date] = arguments else fail BadLine.syntax
      :perfect(parse_number(number), parse_date(date, today))
    }
    "CORRECT" => {
      [number, field, date] = arguments else fail BadLine.syntax
      :correct(parse_number(number), parse_field(field), parse_date(date, today))
    }
    "EXPEDITE" => :expedite(parse_number(only(arguments)))
    "NAME" => :give_name(parse_name(only(arguments)))
    "TAKE" => match arguments {
      [track] => :take_next(parse_track(track), forever)
      [track, seconds] =>
        :take_next(parse_track(track), Duration.from_seconds(parse_count(seconds)))
      else => fail BadLine.syntax
    }
    "FINISH" => :finish(parse_number(only(arguments)))
    "RETURN" => :hand_back(parse_number(only(arguments)))
    "SHOW" => :show(parse_number(only(arguments)))
    "REPORT" => :report(parse_track(only(arguments)))
    "HELD" => match arguments {
      [track] => :held(parse_track(track), 0)
      [track, after] => :held(parse_track(track), parse_number(after))
      else => fail BadLine.syntax
    }
    "RELEASE" => {
      [number, name] = arguments else fail BadLine.syntax
      :release(parse_number(number), if name == "-" { none } else { parse_name(name) })
    }
    else => fail BadLine.unknown
  }
}

fn only(arguments: [[u8]]) -> [u8] {
  [argument] = arguments else fail BadLine.syntax
  argument
}

fn parse_intake(arguments: [[u8]], today: Date) -> Intake {
  [received, perfected, pages, offices, ..] = arguments else fail BadLine.syntax
  Intake {
    received: parse_date(received, today),
    perfected: if perfected == "-" { none } else { parse_date(perfected, today) },
    pages: parse_count(pages),
    offices: parse_count(offices),
    subject: parse_subject(arguments[4..]),
  }
}

fn parse_subject(words: [[u8]]) -> Subject {
  text = words.join(" ").into_text() else fail BadLine.syntax
  Subject.of(text) else fail BadLine.syntax
}

// A mistyped year mustn't send a request to the front of its queue, or to the back for decades.
fn parse_date(word: [u8], today: Date) -> Date {
  claim if succeeds { earliest_date <= result <= today }

  date = Date.parse(word) else fail BadLine.syntax
  if date > today { fail BadLine.future }
  if date < earliest_date { fail BadLine.past }
  date
}

fn parse_field(word: [u8]) -> DateField {
  DateField.from_name(word.utf8_lossy()) else fail BadLine.syntax
}

fn parse_name(word: [u8]) -> Name { Name.of(word.utf8_lossy()) else fail BadLine.syntax }

fn parse_track(word: [u8]) -> Track { Track.from_name(word.utf8_lossy()) else fail BadLine.syntax }

fn parse_count(word: [u8]) -> Count { word.parse_digits(10) else fail BadLine.syntax }

fn parse_number(word: [u8]) -> Number { Number.of(parse_count(word)) else fail BadLine.syntax }

// The subject comes last, since it may have spaces.
pub fn describe(request: Request) -> Text {
  priority = if request.is_expedited { "expedited" } else { "standard" }
  [
    "{request.number} {request.track().name} {priority} {stage_name(request.stage)}",
    "received={request.received} perfected={date_or_dash(request.perfected)}",
    "pages={request.pages} offices={request.offices}",
    "{describe_holder(request.stage)}subject={request.subject}",
  ].join(" ")
}

// Only a request that's held under a name shows its holder.
fn describe_holder(stage: Stage) -> Text {
  :held(hold) = stage else return ""
  name = hold.caseworker.given_name() else return ""
  "holder={name} taken={date_or_dash(hold.taken)} "
}

fn date_or_dash(date: Date?) -> Text { date.map(known => "{known}") else "-" }

table stage_name(stage: Stage) -> Str {
  :incomplete => "incomplete"
  :queued     => "queued"
  :held(_)    => "held"
  :finished   => "finished"
}

pub fn describe_report(report: Report, today: Date) -> Text {
  oldest = report.oldest else return "length={report.length} oldest=- age_days=-"
  age = time.days_between(oldest.perfected, today)
  "length={report.length} oldest={oldest.number} age_days={age}"
}

pub fn describe_listing(listing: Listing) -> Text {
  var text = "count={listing.count}"
  for (number, hold) in listing.page {
    name: Text = hold.caseworker.given_name() else "-"
    text.add(" {number}:{name}:{date_or_dash(hold.taken)}")
  }

  text
}

pub fn describe_caseload(name: Name, numbers: [Number]) -> Text {
  if numbers.is_empty() { return "name={name} holds=-" }
  "name={name} holds={numbers.map(number => "{number}").join(",")}"
}
