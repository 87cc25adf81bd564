expect clock(0) == "0:00:00.000"
expect clock(3_599_999) == "0:59:59.999"
expect clock(90_061_007) == "25:01:01.007"
expect clock(1 << 56) == "20015998343:52:07.936"

expect percent(2, 3) == "66.7%"
expect percent(0, 0) == "-"

type FewLengths = Int where 1 <= it <= 4

test "the longest spells are kept, and the earlier wins a tie" (lengths: [FewLengths; 25]) {
  spells = List.filled_by(25, at => Spell { start: at * 10, busy: lengths[at], shares: [] })
  var longest = List<Spell>()
  for at, spell in spells {
    keep_if_long(edit longest, spell)
    ranked = spells[..at + 1].sorted_by(each => (-each.busy, each.start))
    expect longest == ranked.first_items(10)
  }
}
