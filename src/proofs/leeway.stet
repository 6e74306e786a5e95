part of leeway

proof fn stays_tight(
  after: [List<Cents?>],
  before: [List<Cents?>],
  size: Int,
  from: Int,
  to: Int,
  most: Cents,
) {
  require 0 <= from < size, 0 <= to < size, is_tight(before, size)
  require if limit_of(before, to, from) is some(back) { back + most.units >= 0 }
  require is_tightened(after, before, size, from, to, most)
  claim is_tight(after, size)
}
