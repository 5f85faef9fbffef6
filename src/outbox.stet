// The file that's saved: everyone's final message, and what they cost.
part proofs/outbox

import io
import json { Json }
import system { Setting }
import ./carrier { Carrier, Encoding, Fit, Money }
import ./draft { Piece }
import ./gaps { Gaps }
import ./mailing { Mailing }
import ./parts { Part }
import ./recipients { Recipient }

pub data Message {
  name: Text,
  phone: Text?,
  encoding: Encoding,
  cost: Money,
  text: Text,
  parts: List<Text>,
}

// `draft` is what was typed, so that a later run can carry on from it.
pub data Outbox {
  draft: Text,
  currency: Text,
  price_per_part: Money,
  total_parts: Int,
  total_cost: Money,
  messages: List<Message>,
}

pub Outbox is Json { is_saved = true }

pub type NotReady = empty | empty_for(name: Text) | gap(Gaps) | stray_brace

pub NotReady is Shown {
  fn text(self) -> Text {
    match self {
      :empty => "the message is empty"
      :empty_for(name) => "the message is blank for {name}"
      :gap(found) => "{found}"
      :stray_brace => `a { doesn't begin a field or {=text}`
    }
  }
}

// The message's parts are these characters, cut just where `fit` cuts them.
pub spec fn Message.is_split_as(self, chars: [Char], fit: Fit) -> Bool {
  @encoding == fit.encoding and @parts.size == fit.parts.size and every i, part in fit.parts {
    part.start <= part.end <= chars.size and @parts[i] == draft.spelled(chars[part.start..part.end])
  }
}

pub fn Outbox.of(crews: Mailing, pieces: [Piece]) -> Outbox {
  claim if succeeds {
    result.messages.size == crews.people.size and every i, person in crews.people {
      result.messages[i].name == person.name and result.messages[i].phone == person.phone
    }
  }

  // Each person gets the draft with their own cells in it, and their parts join up to just that.
  claim if succeeds {
    every i, message in result.messages {
      message.text == draft.filled_in(pieces, crews.people[i].row)
        and message.parts.join("") == message.text
    }
  }

  // The parts are those that the screen shows for that person, and each is paid for.
  claim if succeeds {
    every i, message in result.messages {
      message.is_split_as(draft.characters_for(pieces, crews.people[i].row), crews.fit(pieces, i))
        and message.cost.units == crews.carrier.price_per_part.units * message.parts.size
    }
  }

  claim if succeeds {
    result.total_parts == mailing.everyones_parts(crews.carrier, crews.people, pieces)
  }

  claim if succeeds {
    result.currency == crews.carrier.currency
      and result.price_per_part == crews.carrier.price_per_part
      and result.draft == draft.typed_text(pieces)
  }

  // Nobody is sent a message that lacks one of its cells.
  claim if succeeds {
    every person in crews.people { not gaps.has_gap(pieces, person.row) }
  }

  // Nothing else is refused.
  claim fails
    == (pieces.has(:stray_brace) or any person in crews.people {
      gaps.has_gap(pieces, person.row)
        or utf8_chars(draft.filled_in(pieces, person.row)).all(is_blank_char)
    })

  claim if succeeds {
    result.total_parts == result.messages.sum(message => message.parts.size)
      and result.total_cost.units == crews.carrier.price_per_part.units * result.total_parts
  }

  if draft.has_stray_brace(pieces) { fail NotReady.stray_brace }
  if gaps.find(crews.people, pieces) is some(found) { fail NotReady.gap(found) }
  messages = crews.people.map(person => message_to(person, crews.carrier, pieces))
  if messages.all(message => message.text.is_blank()) { fail NotReady.empty }
  if messages.first_where(message => message.text.is_blank()) is some(blank) {
    fail NotReady.empty_for(blank.name)
  }

  total_parts = messages.sum(message => message.parts.size)
  Outbox {
    draft: draft.typed_text(pieces),
    currency: crews.carrier.currency,
    price_per_part: crews.carrier.price_per_part,
    total_parts,
    total_cost: crews.carrier.cost(total_parts),
    messages,
  }
}

fn message_to(person: Recipient, rates: Carrier, pieces: [Piece]) -> Message {
  claim result.name == person.name and result.phone == person.phone
  claim result.cost.units == rates.price_per_part.units * result.parts.size
  claim result.text == draft.filled_in(pieces, person.row)
  claim result.parts.join("") == result.text
  claim result.parts.size == mailing.own_parts(rates, pieces, person.row)
  claim result.is_split_as(
    draft.characters_for(pieces, person.row),
    rates.fit(draft.message_for(pieces, person.row)),
  )

  chars = draft.message_for(pieces, person.row)
  fit = rates.fit(chars)
  texts = fit.parts.map(part => draft.text_of(chars[part.start..part.end]))
  proof parts_join_up(chars, fit.parts, texts, texts.size)
  Message {
    name: person.name,
    phone: person.phone,
    encoding: fit.encoding,
    cost: rates.cost(fit.parts.size),
    text: draft.text_of(chars),
    parts: texts,
  }
}

pub fn Outbox.to_json(self) -> Text { json.pretty(json.encode(self)) + "\n" }

// Fails for any other kind of file, which is what keeps a save from replacing one.
pub fn Outbox.from_json(bytes: [u8]) -> Outbox { json.decode_strict<Outbox>(bytes) }

// The file is passed around as the Setting that names it, since only that can give the sheet's
// name. This is the one place where it becomes a Path.
pub fn path_of(file: Setting) -> Path { "{file}" }

// Returns none if there's no such file, and fails if it holds anything else.
pub fn read_saved(file: Setting) -> Outbox? {
  claim if succeeds {
    if result is some(held) {
      any io.read(path, _) returned bytes {
        path == path_of(file)
          and any Outbox.from_json(given) returned decoded { given == bytes and decoded == held }
      }
    } else {
      io.read(path_of(file), _) failed io.Error { reason: :missing, .. }
    }
  }

  bytes = io.read(path_of(file)) catch io.Error { reason: :missing, .. } { return none }
  Outbox.from_json(bytes)
}

type OtherFile {}

OtherFile is Shown {
  fn text(self) -> Text { "the file holds something other than saved messages" }
}

pub data OtherMessages { found: Outbox }

// The file is read again first, since something else may have changed it since the start.
pub fn Outbox.save(self, file: Setting, replaceable: [Frozen<Outbox>]) {
  claim never uses files except [files.read, io.save]
  claim before io.save(path, _) { path == path_of(file) }

  // No messages that the file is found to hold are lost, unless the caller has named them.
  claim before io.save(_, _) {
    last read_saved(file) returned found
      and if found is some(held) {
        held == self or any named in replaceable { named.value == held }
      }
  }

  claim if succeeds {
    any io.save(path, bytes) returned _ { path == path_of(file) and bytes == @to_json() }
  }

  in_file = read_saved(file) catch json.Error(_) { fail OtherFile {} }
  if in_file is some(found)
      and found != self
      and not replaceable.any(named => named.value == found) {
    fail OtherMessages { found }
  }

  io.save(path_of(file), @to_json())
}
