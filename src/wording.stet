// Puts facts into English.
import ./facts { Date, Fact }
import ./kingdom { Kingdom, Subject }

// The choices that vary a sentence without changing what it says.
pub data Style {
  is_turned: Bool,    // Whether to use the second of the two sentences for its kind of fact.
  names_death: Bool,  // Whether a change of ruler is called a death rather than a crowning.
}

const below_twenty: List<Text> = [
  "zero", "one", "two", "three", "four", "five", "six", "seven", "eight", "nine", "ten", "eleven",
  "twelve", "thirteen", "fourteen", "fifteen", "sixteen", "seventeen", "eighteen", "nineteen",
]

const tens: List<Text> = [
  "twenty", "thirty", "forty", "fifty", "sixty", "seventy", "eighty", "ninety",
]

fn in_words(number: Int) -> Text {
  require 0 <= number < 100

  if number < 20 { return below_twenty[number] }
  ten = tens[number / 10 - 2]
  if number % 10 == 0 { ten } else { "{ten}-{below_twenty[number % 10]}" }
}

fn years_in_words(gap: Int) -> Text {
  if gap == 1 { "one year" } else { "{in_words(gap)} years" }
}

pub fn capitalized(text: Str) -> Text {
  initial = text.first_bytes(1)
  initial.upper_ascii() + text[initial.size..]
}

// Returns what happened to the subject at one of its dates, as in "the Heron set sail".
pub fn clause(subject: Subject, date: Date) -> Text {
  (start, end) = match subject.kind {
    :reign => ("was crowned", "died")
    :voyage => ("set sail", "came home")
    :building => ("was begun", "was finished")
    :event(event) => return event.clause
  }

  "{subject.name} {if date == subject.first { start } else { end }}"
}

// Returns the subject by which a sentence in this style names the date.
pub fn named_at(realm: Kingdom, date: Date, style: Style) -> Subject {
  subjects = realm.subjects_at(date)
  subjects[if style.names_death { 0 } else { subjects.size - 1 }]
}

pub fn sentence(realm: Kingdom, fact: Fact, style: Style) -> Text {
  (plain, turned) = match fact {
    :dated(date, year) => {
      it = happening(realm, date, style)
      ("{it} in the year {year}", "in the year {year}, {it}")
    }
    :exactly(earlier, later, gap) => if realm.span_between(earlier, later) is some(span) {
      lasting(span, years_in_words(gap))
    } else {
      (a, b) = (happening(realm, earlier, style), happening(realm, later, style))
      if gap == 0 {
        ("{a} in the same year that {b}", "in the same year that {a}, {b}")
      } else {
        ("{a} {years_in_words(gap)} before {b}", "{years_in_words(gap)} after {a}, {b}")
      }
    }
    :at_least(earlier, later, gap) => {
      (a, b) = (happening(realm, earlier, style), happening(realm, later, style))
      limit = "at least {years_in_words(gap)}"
      ("{a} {limit} before {b}", "{limit} after {a}, {b}")
    }
    :soon_after(earlier, later, gap) => {
      (a, b) = (happening(realm, earlier, style), happening(realm, later, style))
      limit = "but by {years_in_words(gap)} at most"
      ("{a} before {b}, {limit}", "{b} after {a}, {limit}")
    }
    :before(earlier, later) => {
      (a, b) = (happening(realm, earlier, style), happening(realm, later, style))
      ("{a} before {b}", "{b} after {a}")
    }
    :during(date, first, last) => {
      it = happening(realm, date, style)
      period = period_of(realm.span_between(first, last) else panic("`during` names a span"))
      ("{it} {period}", "{period}, {it}")
    }
  }

  capitalized(if style.is_turned { turned } else { plain }) + "."
}

fn happening(realm: Kingdom, date: Date, style: Style) -> Text {
  clause(named_at(realm, date, style), date)
}

fn lasting(span: Subject, years: Str) -> (Text, Text) {
  name = span.name
  match span.kind {
    :reign => ("{name} reigned for {years}", "the reign of {name} lasted {years}")
    :voyage => ("{name} was at sea for {years}", "the voyage of {name} lasted {years}")
    :building => ("{name} took {years} to build", "the masons worked on {name} for {years}")
    :event(_) => panic("an event has no length")
  }
}

fn period_of(span: Subject) -> Text {
  match span.kind {
    :reign => "during the reign of {span.name}"
    :voyage => "during the voyage of {span.name}"
    :building => "during the building of {span.name}"
    :event(_) => panic("an event has no length")
  }
}
