import ./app { App }
import ./crew_model { Items, People }
import ./fixtures { Crew, Tokens, mailing_of, mailing_to, model_total, names_of, spell, tail, tiny }
import ./outbox { Outbox }

// The characters that each offer would replace, and the total that it would leave.
fn offered(typed: Str, names: [Text] = ["Amina"]) -> List<(Text, Int)> {
  crews = mailing_to(names)
  find(crews, crews.read_draft(typed)).map(offer => {
    swaps = offer.substitutions.flat_map(substitution => substitution.swaps)
    (swaps.map(swap => swap.from).join(""), offer.total_parts)
  })
}

fn filler(size: Size) -> Text { " " + "a".repeat(size - 1) }

test "a substitute is offered only once it would save a part" {
  expect offered("’" + filler(69)) == []
  expect offered("’" + filler(70)) == [("’", 1)]
}

test "characters that only save together are offered together, without bystanders" {
  expect offered("“[’]”" + filler(100)) == [("“’”", 1)]
}

test "nothing is offered if something that can't change needs Unicode anyway" {
  expect offered("it’s " + each("🌉", "Zoë", "O’Neil", `{=zoë}`) + filler(100)) == []
  expect offered(`it’s {name}` + filler(100), ["Wanjirũ"]) == []
}

test "one name that needs Unicode doesn't stop a saving for the others" {
  expect offered(`it’s {name}` + filler(100), ["Wanjirũ", "Amina"]) == [("’", 3)]
}

test "a substitute that would lengthen the message past a split isn't offered" {
  expect offered(`…{name}` + filler(68), ["ũ"]) == []
  expect offered("…" + filler(68) + "\u{200b}" + `{name}`, ["ũ"]) == [("\u{200b}", 1)]
}

test "a smaller change is offered beside the best" {
  expect offered("’[]" + filler(157)) == [("’[]", 1), ("’", 2)]
}

test "nothing is offered while a field is mistyped" { expect offered(`{nâme}` + filler(100)) == [] }

test "offers save what they say, and no other choice saves more" (tokens: Tokens, crew: Crew) {
  names = names_of(crew)
  crews = mailing_to(names, tiny())
  pieces = crews.read_draft(spell(tokens))
  found = find(crews, pieces)
  now = model_total(spell(tokens), names)
  for offer in found {
    changed = draft.typed_text(substitutes.apply(pieces, offer.substitutions))
    expect offer.total_parts == model_total(changed, names) and offer.total_parts < now
    for name in ["Zoë", `{=ñô}`, `{name}`] {
      expect changed.count(name) == spell(tokens).count(name)
    }
  }

  expect lowest_total(crews, pieces) == (found.first()?.total_parts else now)
}

// Tries every choice of substitutions.
fn lowest_total(crews: Mailing, pieces: [Piece]) -> Int? {
  var choices: List<List<Substitution>> = [[]]
  for next in substitutes.candidates(crews.carrier, pieces) {
    choices += choices.map(choice => choice + [next])
  }

  choices.map(choice => total_with(crews, pieces, choice)).min()
}

test "with any fields, no other choice saves more" (items: Items, people: People) {
  crews = crew_model.mailing_for(people)
  pieces = crews.read_draft(crew_model.typed(items))
  best = find(crews, pieces).first()?.total_parts else crews.total_parts(pieces)
  expect lowest_total(crews, pieces) == best
}

test "a saving in one fallback is found, though a substitute in another would cost as much" {
  crews = fixtures.mailing_of("name,a,b\nAmina,,x\nũ,x,")
  pieces = crews.read_draft(`{name}{a|œ’}{b|…}` + filler(67))
  expect crews.total_parts(pieces) == 3
  expect find(crews, pieces).map(offer => offer.total_parts) == [2]
}

test "taking an offer leaves the total that it promised" (tokens: Tokens, crew: Crew) {
  var state =
    App.new(fixtures.mailing_to(fixtures.names_of(crew), fixtures.tiny()), fixtures.spell(tokens))
  promised = state.review.offers.first()?.total_parts else state.review.total_parts
  state.accept_offer()
  expect state.review.total_parts == promised
  expect fixtures.model_total(state.editor.text(), fixtures.names_of(crew)) == promised
}

test "no offer changes a heading or a cell" {
  var app = App.new(mailing_of("name,chief’s fête,x\nAmina,1,2\nJuma,it’s,2"), "")
  _ = app.type_in(:paste(`it’s {chief’s fête}` + tail))
  app.accept_offer()
  expect app.editor.text() == `it's {chief’s fête}` + tail and app.review.offers.is_empty()
  expect Outbox.of(app.mailing.value, app.review.pieces).messages[1].text.starts_with("it's it’s")
}

test "with any fields, each offer saves what it said and leaves every cell" (
  items: Items,
  people: People,
) {
  var app = App.new(crew_model.mailing_for(people), crew_model.typed(items))
  while app.review.offers.first()?.total_parts is some(promised) {
    app.accept_offer()
    var charged = 0
    for i, person in people {
      text = draft.text_of(draft.message_for(app.review.pieces, app.mailing.people[i].row))
      charged += fixtures.model_split(text).size
      for item in items {
        if item is :field(heading) | :with_fallback(heading, _) and not person.lacks(heading) {
          expect text.contains(person.cell(heading))
        }
      }
    }

    expect charged == promised and app.review.total_parts == promised
  }
}
