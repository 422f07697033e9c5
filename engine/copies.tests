import ../pages { PageTest }

fn topics(edit owner: LabeledGraph<PageTest>, numbers: [u32]) -> List<Condition> {
  numbers.map(number => owner.passes(:topic(number)))
}

fn safe_and_topical(edit owner: LabeledGraph<PageTest>) -> Condition {
  is_topical = owner.any_of(topics(edit owner, [1, 2]))
  owner.all_of([owner.passes(:url_contains("crash")).negated(), is_topical])
}

test "a copy is the same condition as one that's made there, whichever comes first" {
  var source = LabeledGraph<PageTest>.new(), target = LabeledGraph<PageTest>.new()
  _ = topics(edit target, [7, 2])
  if each(false, true) { _ = safe_and_topical(edit target) }

  var copies = Copies.new()
  original = safe_and_topical(edit source)
  made = copies.make(original, source, edit target)
  expect made == safe_and_topical(edit target)
  expect copies.make(original.negated(), source, edit target) == made.negated()
}

test "just a condition's own tests and protectors are copied, in their order" {
  var source = LabeledGraph<PageTest>.new(), target = LabeledGraph<PageTest>.new()
  _ = source.all_of(topics(edit source, [8, 9]))
  wanted = source.all_of(topics(edit source, [1, 2]) + [source.passes(:url_contains("ski"))])
  var copies = Copies.new()
  _ = copies.make(wanted, source, edit target)
  expect target.tests.keys() == [:topic(1), :topic(2), :has_url, :url_contains("ski")]
  expect target.graph.group_count() == 1 and copies.nodes.size == 5
}

test "a condition may nest deeply, and share parts that would make a huge tree" {
  var source = LabeledGraph<PageTest>.new(), target = LabeledGraph<PageTest>.new()
  var chain = topics(edit source, [1, 2])
  for at in 0..100_000 {
    chain.push(source.all_of([chain[at].negated(), chain[at + 1].negated()]))
  }

  var copies = Copies.new()
  _ = copies.make(chain[chain.size - 1], source, edit target)
  expect target.graph.group_count() == 100_000
}
