// Builds a question from its parts, changes one by "what about", and compares that with the
// question that has the new part in it.
import random
import ./asking { how_many, outcome }
import ./follow_ups
import ./model { anyone }
import ./questions
import ./samples { book }
import ./vocabulary { Period, Reason, Verb, any_reason, any_time, parties, periods, pick, verbs }

data Parts { doers: Text, verb: Verb, other: model.Subject, reason: Reason, period: Period }

fn Parts.in_form(self, form: Str) -> Text {
  details = @verb.details(@verb.deed(@other, @reason, @period))
  form
    .replace("WHO", @doers)
    .replace("DID", @verb.past)
    .replace("DO", @verb.bare)
    .replace("HOW", details)
}

// None of these has a name, a family or a family word, which would replace the first of its sort.
const described: List<Text> = ["people", "women", "kids", "males over 30", "Garth girls"]

// Changes one part, and returns the words for it.
fn change(edit parts: Parts, edit rng: random.Rng) -> Text? {
  match rng.below(4) {
    0 => {
      parts.doers = pick(edit rng, described)
      parts.doers
    }
    1 if parts.verb.kind is not :stay => {
      parts.period = pick(edit rng, periods)
      if rng.below(2) == 0 { parts.period.words } else { parts.period.words.trim_prefix("in ") }
    }
    2 if parts.verb.reasons().size > 1 => {
      parts.reason = pick(edit rng, parts.verb.reasons()[1..])
      parts.reason.words
    }
    3 if parts.verb.link is some(link) and parts.verb.kind is not :rescue => {
      parts.other = pick(edit rng, parts.verb.others()[1..])
      "{if link == "" { "to" } else { link }} {parts.other.words}"
    }
    else => none
  }
}

test "what about changes one thing and keeps the rest, however many times it's asked" {
  set_time_limit(120s)
  form = each(
    "WHO DID HOW",
    "WHO who left for Canada in 1900 DID HOW",
    "WHO DID HOW but never quarrelled with Tom over land in 1900",
    "times did WHO DO HOW",
  )

  var rng = random.new(form.size), compared = 0, wrong = List<Text>()
  for verb in verbs.filter(each => each.kind is not :living) {
    for _ in 0..4 {
      doers = pick(edit rng, parties).words
      var parts = Parts { doers, verb, other: anyone, reason: any_reason, period: any_time }
      var last = "how many {parts.in_form(form)}"
      for _ in 0..8 {
        phrase = change(edit parts, edit rng) else continue
        written = follow_ups.write_out("what about {phrase}", last, book) else panic("no follow-up")
        heard = outcome(() => questions.parse(written.line, book))
        if heard != outcome(() => how_many(parts.in_form(form))) { wrong.push("{last} / {phrase}") }
        if heard is :clanks(_) { break }
        last = written.line
        compared += 1
      }
    }
  }

  expect wrong == []
  expect compared >= 150
}
