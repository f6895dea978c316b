fn named(title: Str) -> Tune { Tune { title } }

fn Notebook.summary(self) -> List<Text> {
  @entries.map(entry => "{entry.family} {entry.tune.title}")
}

test "a variant of a variant is in the same family, which outlives its head" {
  var notebook = Notebook {}
  kesh = notebook.apply(:add(named("Kesh")))
  _ = notebook.apply(:add(named("Cooley's")))
  marys = notebook.apply(:add_variant(named("Mary's"), kesh))
  _ = notebook.apply(:remove(kesh))
  _ = notebook.apply(:add_variant(named("Tom's"), marys))
  _ = notebook.apply(:add(named("Egan's")))
  expect notebook.summary() == ["2 Cooley's", "1 Mary's", "1 Tom's", "3 Egan's"]
}

test "a change to a tune that has since been edited is refused" {
  var notebook = Notebook {}
  seen = notebook.apply(:add(named("Kesh")))
  _ = notebook.apply(:revise(seen, named("The Kesh")))
  change = each(Change.revise(seen, named("Kesh Jig")), Change.remove(seen))
  expect notebook.apply(change) fails ChangedElsewhere {}
  expect notebook.summary() == ["1 The Kesh"]
}
