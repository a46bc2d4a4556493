// A calling as it's typed and printed, such as "3(W 3H) /63".
import scan { Scanner }
import ./calling { Calling }
import ./change { BellCount }
import ./method { Call, longest_lead }
import ./notation { Mistake }
import ./piece { LeadCount, Piece, most_leads }
import ./position { Position, names }
import ./words { Word }

// No piece has this many call points, so one of these words won't come up, and any later ones can't
// matter. That's what keeps a huge repeat quick.
const enough_words = most_leads * longest_lead / 2 + 1

const digits = ascii_set("0123456789")

pub fn write_shorthand(calling: Calling, bells: BellCount) -> Text {
  (words, parts) = (calling.words, calling.parts())
  runs = runs_in(words[..words.size / parts])
  part = runs.map(run => repeated(run.word.text(bells), run.times)).join(" ")
  calls = repeated(part, parts)
  leads = calling.leads else return calls
  if words.is_empty() { "/{leads}" } else { "{calls} /{leads}" }
}

// One word, this many times running.
data Run { word: Word, times: Size } where times >= 1

spec fn Run.words(self) -> List<Word> { range_list(0, @times).map(_ => @word) }

fn runs_in(words: [Word]) -> List<Run> {
  // Written out, they're just the words, so no call is lost, added or moved.
  claim result.flat_map(run => run.words()) == words

  // No run is left in two pieces.
  claim every later in 1..result.size { result[later - 1].word != result[later].word }

  var runs = List<Run>()
  for word in words {
    if runs.last()?.word == word {
      spec before = runs
      runs[runs.size - 1].times += 1

      // Only the last run has changed.
      prove runs == before[..before.size - 1] + [runs[runs.size - 1]]
      prove before == before[..before.size - 1] + [before[before.size - 1]]
    } else {
      runs.push(Run { word, times: 1 })
    }
  }

  runs
}

// A count needs brackets before several words, and before a number, since 37 would be a place.
fn repeated(calls: Str, times: Int) -> Text {
  if times == 1 { return calls }
  if calls.has(' ') or calls[0].is_digit() { "{times}({calls})" } else { "{times}{calls}" }
}

// The piece that typing this would make of the original.
pub fn piece_typed(text: Str, original: Piece, bell: Int) -> Piece {
  read_shorthand(text, original.method.bells).piece(original.title, original.method, bell)
}

// A bracket or a single word, which is said this many times. Its words begin at `start`.
data Group { start: Size, times: Size }

fn read_shorthand(text: Str, bells: BellCount) -> Calling {
  (calls, length) = text.cut('/')
  leads = length.map(it => read_length(it))
  Calling { words: read_words(calls, bells), leads }
}

fn is_separator(character: Char) -> Bool { character == ',' or character.is_space() }

fn read_length(text: Str) -> LeadCount {
  var input = scan.new(text)
  number = input.eat_word(digits).parse_size_clamped()
  _ = input.eat_chars_while(is_separator)
  (some(leads), true) = (number, input.is_at_end())
    else fail Mistake { message: "A length is a number of leads at the very end, such as /8." }
  LeadCount.of(leads) else fail Mistake { message: "A length is from 1 to {most_leads} leads." }
}

fn read_words(text: Str, bells: BellCount) -> List<Word> {
  var input = scan.new(text), words = List<Word>(), open = List<Group>()
  loop {
    _ = input.eat_chars_while(is_separator)
    if input.is_at_end() { break }
    if input.eat(")") {
      repeat(edit words, open.pop() else fail Mistake { message: "A “)” has no “(” before it." })
    } else {
      group = Group { start: words.size, times: read_times(edit input) }
      if input.eat("(") {
        _ = input.eat_chars_while(is_separator)
        if input.peek() == ')' { fail Mistake { message: "Brackets can't be empty." } }
        open.push(group)
        continue
      }

      words.push(read_word(input.eat_chars_while(it => not is_separator(it) and it != ')'), bells))
      repeat(edit words, group)
    }

    if input.peek() is some(next) and not is_separator(next) and next != ')' {
      fail Mistake { message: "Put a space or a comma after “)”." }
    }
  }

  if not open.is_empty() { fail Mistake { message: "A “(” has no “)” after it." } }
  words
}

fn repeat(edit words: List<Word>, group: Group) {
  size = words.size - group.start
  for _ in 1..group.times {
    if words.size >= enough_words { break }
    words.append(words[group.start..group.start + size].list())
  }
}

// A number is a repeat only if it's straight before a letter or a bracket. Any other is a place.
fn read_times(edit input: Scanner) -> Size {
  after_digits = input.rest.bytes.get(input.rest.bytes.skip(0, digits))
  if after_digits is not some('(' | 'a'..='z' | 'A'..='Z') { return 1 }
  read_count(input.eat_while(digits)) else 1
}

// Returns none if it isn't a number.
fn read_count(text: Str) -> Size? {
  count = try text.parse_size_clamped()
  if count == 0 { fail Mistake { message: "Numbers start at 1." } }
  count
}

fn read_word(text: Str, bells: BellCount) -> Word {
  capitals = text.upper_ascii()
  (called, suffix) = capitals.cut(':')
  (call, name) = if called.strip_prefix("S") is some(rest) {
    (Call.single, rest)
  } else {
    (Call.bob, called)
  }

  is_readable = names.has(name) or read_count(name) is not none
  (true, some(nth)) = (is_readable, read_count(suffix else "1")) else fail Mistake {
    message: "“{text}” isn't a call. Write calls such as W, sH, 7 or H:2, with spaces between.",
  }

  position = Position.named(name, call, bells)
    else fail Mistake { message: "There's no position {name} for a {call.name} on {bells} bells." }
  Word { position, nth }
}
