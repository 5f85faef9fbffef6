import ./fixtures { Crew, Token, Tokens, mailing_to, model_total, names_of, spell, tiny }

fn culprits_of(typed: Str, name: Str = "Amina") -> Culprits {
  crews = mailing_to([name])
  find(crews, crews.read_draft(typed))
}

fn costing(typed: Str, name: Str = "Amina") -> Text {
  culprits_of(typed, name)
    .filter_map((text, culprit) => if culprit.is_costing() { text } else { none })
    .join("")
}

test "each character is listed once, with its reason and its uses" {
  expect culprits_of("it’s €5 for O’Brien") == Map.of_pairs([
    ("’", Culprit { reason: :not_in_tables, uses: 2, uses_in_names: 1 }),
    ("€", Culprit { reason: :two_units, uses: 1 }),
  ])
}

test "a character is costing only once it adds a part" {
  expect costing("’" + "a".repeat(69)) == "" and costing("’" + "a".repeat(70)) == "’"
  expect costing("€" + "a".repeat(158)) == "" and costing("€" + "a".repeat(159)) == "€"
}

test "characters that share the blame are all costing, and a bystander isn't" {
  expect costing("“€”" + "a".repeat(100)) == "“”"
  expect costing("’€" + "a".repeat(158)) == "’€"
}

test "a character costs nothing if the recipient's name needs Unicode anyway" {
  typed = `{name}’` + "a".repeat(100)
  expect costing(typed, "Wanjirũ") == ""
}

test "a character isn't blamed for the part that an emoji's second unit adds" {
  expect costing("’🌉" + "a".repeat(68)) == "🌉"
  expect costing(`{name}’🌉` + "a".repeat(61), "Wanjirũ") == "🌉"
}

fn made_ordinary(token: Token) -> Str {
  match token {
    :word | :name_field => token.typed
    :invisible => ""
    :typed_name => "Zoe"
    :kept_name => "no"
    else => "a"
  }
}

test "something is blamed just when ordinary letters would cost less" (tokens: Tokens, crew: Crew) {
  names = names_of(crew)
  crews = mailing_to(names, tiny())
  ordinary = tokens.map(made_ordinary)
  is_blamed = find(crews, crews.read_draft(spell(tokens))).any((_, culprit) => culprit.is_costing())
  expect is_blamed == (model_total(ordinary.join(""), names) < model_total(spell(tokens), names))
}

// Whether making this one token ordinary saves a part, once some choice of the others have been.
fn can_save_a_part(tokens: [Token], at: Size, names: [Text]) -> Bool {
  spellings(tokens[..at]).any(before => spellings(tokens[at + 1..]).any(after => {
    model_total(before + made_ordinary(tokens[at]) + after, names)
      < model_total(before + tokens[at].typed + after, names)
  }))
}

// The text with each choice of its tokens made ordinary.
fn spellings(tokens: [Token]) -> List<Text> {
  var texts: List<Text> = [""]
  for token in tokens {
    texts = texts.map(text => text + token.typed) + texts.map(text => text + made_ordinary(token))
  }

  texts
}

type FewTokens = List<Token> where it.size <= 6

test "a character is blamed when changing it can save a part" (tokens: FewTokens, crew: Crew) {
  names = names_of(crew)
  crews = mailing_to(names, tiny())
  for character, culprit in find(crews, crews.read_draft(spell(tokens))) {
    var can_save = false
    for at, token in tokens {
      if token.typed.contains(character) and can_save_a_part(tokens, at, names) { can_save = true }
    }

    // A long character shares the blame with its kind, even in a part that has a unit to spare.
    is_long = character is "€" | "[" | "~" | "🌉" | "e\u{301}" | "\u{200b}"
    expect if is_long {
      culprit.is_costing() or not can_save
    } else {
      culprit.is_costing() == can_save
    }
  }
}
