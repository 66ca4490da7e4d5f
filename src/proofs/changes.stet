// The lemmas that changes.stet's claims need.
part of changes

proof fn other_crops_dont_matter(
  slipping: [Variety],
  no_longer_grown: [NoLongerGrown],
  other_slipping: [Variety],
  other_no_longer_grown: [NoLongerGrown],
  db: State,
  crop_id: Str,
) {
  require are_saved_lists_for(slipping, no_longer_grown, db, crop_id)
  require other_slipping.all(it => it.crop.id != crop_id),
    other_no_longer_grown.all(it => it.crop.id != crop_id)
  claim are_saved_lists_for(
    slipping + other_slipping,
    no_longer_grown + other_no_longer_grown,
    db,
    crop_id,
  )
    and are_saved_lists_for(
      other_slipping + slipping,
      other_no_longer_grown + no_longer_grown,
      db,
      crop_id,
    )
}

proof fn order_doesnt_matter(
  slipping: [Variety],
  no_longer_grown: [NoLongerGrown],
  unsorted_slipping: [Variety],
  unsorted_no_longer_grown: [NoLongerGrown],
  db: State,
  crop_id: Str,
) {
  require is_permutation(slipping, unsorted_slipping),
    is_permutation(no_longer_grown, unsorted_no_longer_grown)
  require are_saved_lists_for(unsorted_slipping, unsorted_no_longer_grown, db, crop_id)
  claim are_saved_lists_for(slipping, no_longer_grown, db, crop_id)
}
