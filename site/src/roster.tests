import test_tabs { BrowserTab, css, open_tab }
import ./helpers { someone }
import ./link
import ./plan { Plan }

with test_tabs

table Spelling | typed: Str             | reads_as: Str {
  plain        | "Zoë Li"               | "Zoë Li"
  two_spaces   | "Zoë  Li"              | "Zoë Li"
  odd_spaces   | "\u{3000}Zoë\u{a0}Li " | "Zoë Li"
  split_accent | "Zoe\u{308} Li"        | "Zoë Li"
  hidden_mark  | "\u{200e}Zoë Li"       | "Zoë Li"
  numbered     | "Zoë Li 2"             | "Zoë Li 2"
  no_accent    | "Zoe Li"               | "Zoe Li"
  blank        | "\u{a0}\u{200b}"       | ""
}

type Seat = Int where 0 <= it < 3
type Step = add(Spelling) | rename(Seat, Spelling)
type Steps = List<Step> where it.size <= 6

fn names_as_read(tab: BrowserTab) -> List<Text> {
  tab.texts(css(".roster li b")).map(it => it.replace("e\u{308}", "ë").replace("\u{200e}", ""))
}

fn first_free(taken: [Text], name: Str) -> Text {
  choices = List.filled_by(taken.size + 1, i => if i == 0 { "{name}" } else { "{name} {i + 1}" })
  choices.first_where(it => not taken.has(it)) else panic("there are more choices than people")
}

test "however names get in, each reads as it was typed, with a number only if it needs one" (
  linked: (Spelling, Spelling, Spelling),
  steps: Steps,
) {
  spellings = [linked.0, linked.1, linked.2]
  tab = open_tab("/#{link.encode(Plan { people: spellings.map(it => someone(it.typed)) })}")
  var names = List<Text>()
  for spelling in spellings {
    names.push(first_free(names, if spelling == :blank { "Someone" } else { spelling.reads_as }))
  }

  expect names_as_read(tab) == names
  for step in steps {
    match step {
      :add(spelling) => {
        tab.type("Add people", spelling.typed)
        if spelling != :blank { names.push(first_free(names, spelling.reads_as)) }
      }
      :rename(seat, spelling) => {
        tab.click(css("li:nth-child({seat + 1}) .entry"))
        tab.type("Name", spelling.typed)
        others = names[..seat] + names[seat + 1..]
        if spelling != :blank { names[seat] = first_free(others, spelling.reads_as) }
      }
    }

    tab.press("enter")
    expect names_as_read(tab) == names and tab.count(css(".roster li")) == names.size
  }
}
