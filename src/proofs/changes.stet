// The lemmas that changes.stet's claims need.
part of changes

proof fn other_crops_dont_matter(
  slipping: [Variety],
  gone: [LostVariety],
  other_slipping: [Variety],
  other_gone: [LostVariety],
  db: State,
  crop_id: Str,
) {
  require are_saved_lists_for(slipping, gone, db, crop_id)
  require other_slipping.all(it => it.crop.id != crop_id),
    other_gone.all(it => it.crop.id != crop_id)
  claim are_saved_lists_for(slipping + other_slipping, gone + other_gone, db, crop_id)
    and are_saved_lists_for(other_slipping + slipping, other_gone + gone, db, crop_id)
}

proof fn order_doesnt_matter(
  slipping: [Variety],
  gone: [LostVariety],
  unsorted_slipping: [Variety],
  unsorted_gone: [LostVariety],
  db: State,
  crop_id: Str,
) {
  require is_permutation(slipping, unsorted_slipping), is_permutation(gone, unsorted_gone)
  require are_saved_lists_for(unsorted_slipping, unsorted_gone, db, crop_id)
  claim are_saved_lists_for(slipping, gone, db, crop_id)
}
