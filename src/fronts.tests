// There are few choices, so that leaders often tie.
type Length = Int where 0 <= it <= 7

expect Front.new().quickest_back(0) is none

test "a front agrees with a search of all that was added" (pairs: List<(Length, Length)>) {
  var front = Front.new(), added = List<Leader>()
  for index, (out, back) in pairs {
    is_slower = added.any(
      other => other.out <= out and other.back <= back and (other.out, other.back) != (out, back)
    )
    if is_slower { continue }
    front.add(Leader { index, out, back })
    added.push(Leader { index, out, back })
    for limit in -1..=7 {
      in_time = added.filter(leader => leader.out <= limit)
      expect front.quickest_back(limit)
        == in_time.min_by(leader => (leader.back, leader.out, -leader.index))
    }
  }
}
