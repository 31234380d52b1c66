import ./wiki { Builder, Revision }

// Builds a wiki from links such as "A>B", in which each of the `faulty` pages has a revision "bad".
fn wiki_of(links: Str, faulty: [Str]) -> Wiki {
  var builder = Builder.new()
  for link in links.words() {
    (page, some(template)) = link.cut('>') else panic("a link has two ends")
    builder.set_inclusion(Moment.epoch(), page, template, true)
  }

  for title in faulty {
    builder.add_revision(Moment.epoch(), title, Revision { name: "bad", is_faulty: true })
  }

  builder.finish()
}

fn chains_from(wiki: Wiki, title: Str, moment: Moment = Moment.epoch()) -> List<Text> {
  page = wiki.find(title) else panic("the test added that page")
  var marks = Marks.of(wiki)
  find_faults(wiki, page, moment, edit marks)
    .map(fault => fault.chain.map(id => wiki.pages[id].title).join(">"))
}

test "a fault travels up a chain, and not down it" {
  wiki = wiki_of("A>B B>C C>D", ["C"])
  expect chains_from(wiki, "A") == ["A>B>C"]
  expect chains_from(wiki, "C") == ["C"]
  expect chains_from(wiki, "D").is_empty()
  expect chains_from(wiki, "A", Moment.epoch() - 1us).is_empty()
}

test "of several chains, the shortest is given, and then the first by title" {
  expect chains_from(wiki_of("A>B B>C C>F A>Z Z>F", ["F"]), "A") == ["A>Z>F"]
  expect chains_from(wiki_of("A>Z Z>C C>F A>B B>Y Y>F", ["F"]), "A") == ["A>B>Y>F"]
}

test "each faulty revision is found, even behind another" {
  expect chains_from(wiki_of("A>B B>C A>D", ["B", "C", "D"]), "A") == ["A>B", "A>D", "A>B>C"]
}

test "templates that include each other are followed once" {
  expect chains_from(wiki_of("A>A A>B B>C C>B C>A C>F", ["F"]), "A") == ["A>B>C>F"]
}

test "a chain can be very long" {
  links = List.filled_by(20_000, i => "{i}>{i + 1}").join(" ")
  expect chains_from(wiki_of(links, ["20000"]), "0")
    == [List.filled_by(20_001, i => "{i}").join(">")]
}
