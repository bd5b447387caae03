// Why every shot ends: there are only so many pairs, so one that doesn't jam runs out of knocks.
part of physics

proof fn knocks_are_few(knocks: [Knock], marbles: Size) {
  require not has_jam(knocks)
  require every knock in knocks {
    knock.striker < marbles and knock.struck < marbles and knock.striker != knock.struck
  }

  claim knocks.size <= 100 * marbles * marbles

  few_by_strikers_below(knocks, marbles, marbles)
}

proof fn few_by_strikers_below(knocks: [Knock], limit: Size, marbles: Size) {
  require not has_jam(knocks)
  require every knock in knocks { knock.struck < marbles and knock.striker != knock.struck }

  claim knocks.count(knock => knock.striker < limit) <= 100 * marbles * limit

  if limit > 0 {
    few_by_strikers_below(knocks, limit - 1, marbles)
    few_on_marbles_below(knocks, limit - 1, marbles)
  }
}

proof fn few_on_marbles_below(knocks: [Knock], striker: Size, limit: Size) {
  require not has_jam(knocks), every knock in knocks { knock.striker != knock.struck }

  claim knocks.count(knock => knock.striker == striker and knock.struck < limit) <= 100 * limit

  if limit > 0 {
    few_on_marbles_below(knocks, striker, limit - 1)
    spec on_last = knocks.count(knock => knock.striker == striker and knock.struck == limit - 1)
    prove knocks.count(knock => knock.striker == striker and knock.struck < limit)
      == knocks.count(knock => knock.striker == striker and knock.struck < limit - 1) + on_last
    prove on_last <= 100 by { prove on_last <= knocks_between(knocks, striker, limit - 1) }
  }
}
