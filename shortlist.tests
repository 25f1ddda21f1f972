test "the last fit is the one that a search of a plain list finds" (
  gaps: List<u8>,
  asked: List<u8>,
) {
  indexes = List.filled_by(gaps.size, place => u32(gaps.size - place))
  var shortlist = Shortlist.new(indexes), plain = copy gaps
  for place, gap in gaps { shortlist.set_longest_gap(place, gap) }
  for below in asked {
    last = plain.find_last_where(gap => gap > below)
    expect shortlist.take_last_fit(Int(below) + 1) == last.map(place => indexes[place])
    if last is some(place) { plain[place] = 0 }
  }
}
