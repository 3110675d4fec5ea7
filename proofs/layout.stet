part of layout

// An edge is a number at which the rules can end a piece, since the next may have another
// fill.
spec fn is_edge(rules: Rules, number: Int) -> Bool {
  number == rules.through
    or (any band in rules.bands { number == band.from - 1 })
    or rules.extras.has(number)
    or rules.extras.has(number + 1)
    or (any stretch in rules.forbidden { number == stretch.from - 1 or number == stretch.through })
}

spec fn edges_below(rules: Rules, number: Int) -> Int {
  claim 0 <= result <= 2 * rules.size() + 1

  Int(rules.through < number)
    + rules.bands.count(band => band.from - 1 < number)
    + rules.extras.count(extra => extra < number)
    + rules.extras.count(extra => extra - 1 < number)
    + rules.forbidden.count(stretch => stretch.from - 1 < number)
    + rules.forbidden.count(stretch => stretch.through < number)
}

proof fn passing_an_edge(rules: Rules, from: Int, edge: Int) {
  require from <= edge, is_edge(rules, edge)
  claim edges_below(rules, edge + 1) > edges_below(rules, from)
}
