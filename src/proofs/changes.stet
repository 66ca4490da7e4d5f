// The lemmas that changes.stet's claims need.
part of changes

proof fn other_crops_dont_matter(
  slipping: [Variety],
  gone: [LostVariety],
  other_slipping: [Variety],
  other_gone: [LostVariety],
  db: State,
  crop_id: Str,
) {
  require are_saved_lists_for(slipping, gone, db, crop_id)
  require other_slipping.all(it => it.crop.id != crop_id),
    other_gone.all(it => it.crop.id != crop_id)
  claim are_saved_lists_for(slipping + other_slipping, gone + other_gone, db, crop_id)
    and are_saved_lists_for(other_slipping + slipping, other_gone + gone, db, crop_id)
}

proof fn order_doesnt_matter(
  slipping: [Variety],
  gone: [LostVariety],
  unsorted_slipping: [Variety],
  unsorted_gone: [LostVariety],
  db: State,
  crop_id: Str,
) {
  require is_permutation(slipping, unsorted_slipping), is_permutation(gone, unsorted_gone)
  require are_saved_lists_for(unsorted_slipping, unsorted_gone, db, crop_id)
  claim are_saved_lists_for(slipping, gone, db, crop_id)
}

proof fn is_an_order(a: Variety, b: Variety, c: Variety) {
  require a.trend.then > 0, b.trend.then > 0, c.trend.then > 0
  claim not is_worse_off(a, c) or is_worse_off(a, b) or is_worse_off(b, c)

  shares_compare(a.trend.now, a.trend.then, b.trend.now, b.trend.then, c.trend.now, c.trend.then)
}

// If a/x >= b/y >= c/z, then a/x >= c/z, and they're only equal if all three are.
proof fn shares_compare(a: Int, x: Int, b: Int, y: Int, c: Int, z: Int) {
  require x > 0, y > 0, z > 0
  claim if a * y >= b * x and b * z >= c * y {
    a * z > c * x or (a * z == c * x and a * y == b * x and b * z == c * y)
  }

  prove (a * z - c * x) * y == (a * y - b * x) * z + (b * z - c * y) * x
}
