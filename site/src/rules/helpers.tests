// Every washing order of the pans from 1 to `pans`.
pub fn all_orders(pans: Int) -> List<List<Int>> {
  if pans == 0 { return [[]] }
  all_orders(pans - 1).flat_map(order => {
    List.filled_by(pans, at => order[..at].list() + [pans] + order[at..].list())
  })
}
